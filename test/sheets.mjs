#!/usr/bin/env node
// Prints menus to PDF in Chromium, and reads back what's on each sheet. A page test can't, since it
// doesn't split the page into sheets.
import { inPage, pdf, visit, withChromium } from "./support/chromium.mjs"
import { sheetTexts } from "./support/pdf.mjs"

// In inches.
const papers = { A4: [8.27, 11.69], Letter: [8.5, 11], A5: [5.83, 8.27] }

const letters = text => text.replace(/[^A-Za-z0-9]/g, "")
const sorted = text => [...text].sort().join("")

// This runs in the page.
function readMenu() {
  return {
    all: document.querySelector(".paper").innerText,
    notes: document.querySelector(".paper footer").innerText,
    sections: [...document.querySelectorAll(".paper section")].map(section => ({
      heading: section.querySelector("h2").innerText,
      dishes: [...section.querySelectorAll(".dish")].map(dish => ({
        name: dish.dataset.dish,
        text: dish.innerText,
      })),
    })),
  }
}

function faultsOf(menu, sheets) {
  const faults = []
  const sheetOf = text => sheets.findIndex(sheet => sheet.includes(letters(text)))
  const dishes = menu.sections.flatMap(section => section.dishes)
  for (const dish of dishes) {
    if (sheetOf(dish.text) < 0) faults.push(`${dish.name} is split`)
  }

  for (const at of sheets.keys()) {
    if (!dishes.some(dish => sheetOf(dish.text) == at)) faults.push(`sheet ${at + 1} has no dish`)
  }

  for (const { heading, dishes: [first] } of menu.sections) {
    if (sheetOf(heading) != sheetOf(first.text)) faults.push(`${heading} is parted from its dish`)
  }

  if (sheetOf(menu.notes) != sheetOf(dishes.at(-1).text)) {
    faults.push("the notes aren't with the last dish")
  }

  if (sorted(sheets.join("")) != sorted(letters(menu.all))) faults.push("it isn't all printed")
  return faults
}

async function check(title) {
  const menu = await inPage(readMenu)
  for (const [paper, [width, height]] of Object.entries(papers)) {
    const sheets = sheetTexts(await pdf(width, height)).map(letters)
    for (const fault of faultsOf(menu, sheets)) {
      console.log(`${title}, on ${paper}: ${fault}`)
      process.exitCode = 1
    }
  }
}

// A book here is a Map of its entries, and the menu is entry 0.
async function open(book) {
  await inPage(text => localStorage.setItem("book", text), JSON.stringify({ entries: [...book] }))
  await visit()
  if (await inPage(() => !!document.querySelector(".notice"))) throw Error("the book is unsound")
}

const click = label => inPage(it => document.querySelector(`[aria-label="${it}"]`).click(), label)
const idOf = (book, name) => [...book.keys()].find(id => book.get(id).name == name)
const named = (book, name) => book.get(idOf(book, name))
const sectionsOf = book => book.get(0).lines.map(line => book.get(line.part))

// Adds a copy of an entry, with these changes, and gives a line for it.
function addLike(book, name, changes) {
  const part = book.size
  book.set(part, { ...named(book, name), ...changes })
  return { part, price: 0 }
}

function withEightMore(sample) {
  const book = structuredClone(sample)
  const parts = ["Protein", "Rice", "Heat", "Wok sauce"]
  const lines = parts.map(name => ({ part: idOf(book, name), price: 0 }))
  for (let n = 1; n <= 8; n++) {
    const dish = addLike(book, "Pad thai", { name: `Stir-fry ${n}`, emoji: "", note: "", lines })
    named(book, "Wok and curry").lines.push({ ...dish, price: 100 })
  }

  return book
}

function inOneSection(sample) {
  const book = structuredClone(sample)
  named(book, "Set meals").lines = sectionsOf(book).flatMap(section => section.lines)
  book.get(0).lines.length = 1
  return book
}

await withChromium(process.env.SITE, async () => {
  // The sample is saved once it has been changed.
  await visit()
  for (const label of ["Lime is sold out", "Undo"]) await click(label)
  const sample = new Map(JSON.parse(await inPage(() => localStorage.getItem("book"))).entries)

  await check("The sample")
  await click("Avoid peanuts")
  await check("The peanut-free menu")
  await open(withEightMore(sample))
  await check("Eight more dishes")
  await open(inOneSection(sample))
  await check("One section")
})

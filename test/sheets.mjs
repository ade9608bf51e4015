#!/usr/bin/env node
// Prints menus to PDF in Chromium, and reads back what's on each sheet. A page test can't, since it
// doesn't split the page into sheets.
import { inPage, pdf, visit, withChromium } from "./support/chromium.mjs"
import { sheetTexts } from "./support/pdf.mjs"

// In inches.
const papers = { A4: [8.27, 11.69], Letter: [8.5, 11], A5: [5.83, 8.27] }

// Only a feast is too tall to keep whole in these. Some later seeds print Sunset for two with all
// its dishes' choices, which is too tall for A5.
const randomMenuCount = 24

const letters = text => text.replace(/[^A-Za-z0-9]/g, "")
const sorted = text => [...text].sort().join("")

// This runs in the page.
function readMenu() {
  return {
    all: document.querySelector(".paper").innerText,
    notes: document.querySelector(".paper footer").innerText,
    sections: [...document.querySelectorAll(".paper section")].map(section => ({
      heading: section.querySelector("h2").innerText,
      dishes: [...section.querySelectorAll(".dish")].map(dish => ({
        name: dish.dataset.dish,
        text: dish.innerText,
        title: dish.querySelector(".title").innerText,
        lastOption: [...dish.querySelectorAll(".option")].at(-1)?.innerText,
      })),
    })),
  }
}

function faultsOf(menu, sheets) {
  const faults = []
  const sheetOf = text => sheets.findIndex(sheet => sheet.includes(letters(text)))
  const dishes = menu.sections.flatMap(section => section.dishes)
  for (const dish of dishes) {
    // A feast may be split, and ends with its last option.
    const isFeast = dish.name == "Feast"
    dish.from = sheetOf(dish.title)
    dish.to = sheetOf(isFeast ? dish.lastOption : dish.text)
    if (dish.from < 0 || dish.to < 0) faults.push(`${dish.name} is split`)
  }

  for (const at of sheets.keys()) {
    if (!dishes.some(it => it.from <= at && at <= it.to)) faults.push(`sheet ${at + 1} has no dish`)
  }

  for (const { heading, dishes: [first] } of menu.sections) {
    if (sheetOf(heading) != first.from) faults.push(`${heading} is parted from its dish`)
  }

  if (sheetOf(menu.notes) != dishes.at(-1).to) faults.push("the notes aren't with the last dish")
  if (sorted(sheets.join("")) != sorted(letters(menu.all))) faults.push("it isn't all printed")
  return faults
}

async function check(title) {
  const menu = await inPage(readMenu)
  for (const [paper, [width, height]] of Object.entries(papers)) {
    const sheets = sheetTexts(await pdf(width, height)).map(letters)
    for (const fault of faultsOf(menu, sheets)) {
      console.log(`${title}, on ${paper}: ${fault}`)
      process.exitCode = 1
    }
  }
}

// A book here is a Map of its entries, and the menu is entry 0.
async function open(book) {
  await inPage(text => localStorage.setItem("book", text), JSON.stringify({ entries: [...book] }))
  await visit()
  if (await inPage(() => !!document.querySelector(".notice"))) throw Error("the book is unsound")
}

const click = label => inPage(it => document.querySelector(`[aria-label="${it}"]`).click(), label)
const idOf = (book, name) => [...book.keys()].find(id => book.get(id).name == name)
const named = (book, name) => book.get(idOf(book, name))
const sectionsOf = book => book.get(0).lines.map(line => book.get(line.part))

// Adds a copy of an entry, with these changes, and gives a line for it.
function addLike(book, name, changes) {
  const part = book.size
  book.set(part, { ...named(book, name), ...changes })
  return { part, price: 0 }
}

function withEightMore(sample) {
  const book = structuredClone(sample)
  const parts = ["Protein", "Rice", "Heat", "Wok sauce"]
  const lines = parts.map(name => ({ part: idOf(book, name), price: 0 }))
  for (let n = 1; n <= 8; n++) {
    const dish = addLike(book, "Pad thai", { name: `Stir-fry ${n}`, emoji: "", note: "", lines })
    named(book, "Wok and curry").lines.push({ ...dish, price: 100 })
  }

  return book
}

function inOneSection(sample) {
  const book = structuredClone(sample)
  named(book, "Set meals").lines = sectionsOf(book).flatMap(section => section.lines)
  book.get(0).lines.length = 1
  return book
}

// Some of the sample's dishes, in sections of any length, so that a sheet may end anywhere. Every
// third menu has a feast too, which may be taller than a sheet, and is often first or last.
function randomMenu(sample, seed) {
  let state = seed
  const below = limit => (state = state * 48271 % 2147483647) % limit
  const words = most => "fresh from the sea ".repeat(below(2) * below(most))
  const book = structuredClone(sample)
  const left = sectionsOf(book).flatMap(section => section.lines)
  const lines = Array.from({ length: 1 + below(20) }, () => left.splice(below(left.length), 1)[0])
  for (const { part } of lines) book.get(part).note = words(8)
  if (seed % 3 == 0) {
    const at = [0, below(lines.length), lines.length][below(3)]
    lines.splice(at, 0, addFeast(book, 40 + below(300)))
  }

  book.get(0).note = words(8)
  book.get(0).lines = []
  while (lines.length > 0) {
    const name = `Section ${book.size}`
    const changes = { name, note: words(12), lines: lines.splice(0, 1 + below(12)) }
    book.get(0).lines.push(addLike(book, "Sweets", changes))
  }

  return book
}

function addFeast(book, optionCount) {
  const addCut = () => addLike(book, "Pork", { name: `Cut ${book.size}` })
  const cuts = Array.from({ length: optionCount }, addCut)
  const lines = [addLike(book, "Protein", { name: "Cuts", lines: cuts })]
  return addLike(book, "Pad thai", { name: "Feast", lines })
}

await withChromium(process.env.SITE, async () => {
  // The sample is saved once it has been changed.
  await visit()
  for (const label of ["Lime is sold out", "Undo"]) await click(label)
  const sample = new Map(JSON.parse(await inPage(() => localStorage.getItem("book"))).entries)

  await check("The sample")
  await click("Avoid peanuts")
  await check("The peanut-free menu")
  await open(withEightMore(sample))
  await check("Eight more dishes")
  await open(inOneSection(sample))
  await check("One section")
  for (let seed = 1; seed <= randomMenuCount; seed++) {
    await open(randomMenu(sample, seed))
    await check(`Random menu ${seed}`)
  }
})

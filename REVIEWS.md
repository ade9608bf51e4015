# Reviews

## 2027-01-09, at 7661f0f

I found four small bugs, and none in a price, a diet, an allergen or a swap.

### What I tried

All of it was on the built page, in Chromium.

- 400 random books with stand-ins, drafts and shared choices, against a model of my own that lists every order. The dishes, prices, "from", labels and swaps agreed, on the whole menu and on a random guest's. So did the dialog after random presses, the ripple's picture, and its lists of what's off, dearer or no longer vegetarian.
- 2,600 random presses and edits, in two tabs. Nothing panicked, and the two pantries agreed at the end and after a reload.
- Downloading, replacing and undoing, opening one file twice, files that were cut short or had a bad stand-in, a damaged saved book, and full storage.
- Odd names, prices and rules, typing while another tab saves, and the dialog at a phone's width.
- A book with 1,020 dishes, and one nested 20 deep. No step took more than 2 s.

I didn't try a real phone, a printer or another browser.

### Bugs, worst first

Each starts from the sample café.

1. **Opening another book turns a guest's pick into something else.** Have two books that began as the sample. In one, the first thing added was Tempeh, at +฿10 in Protein. In the other, it was Crab, at +฿90 in Protein. With the first, open Pad thai and pick Tempeh: ฿120. In another tab, open the second book.
   - Right: Tempeh is taken out and named, and there's no total until she picks again. Rule 5 says that the page never replaces a pick, and nobody renamed Tempeh.
   - Seen: the order has Crab and costs ฿200, with no notice.
2. **An invisible character makes a second Mango, which doesn't sell out.** In Spring rolls' Add box, paste "Mango" between U+202A and U+202C, the direction marks that can come with copied text. Choose "New ingredient", and then mark Mango sold out.
   - Right: no new ingredient is offered, as for plain "Mango". README.md says that invisible characters are dropped, and that no two ingredients have one name.
   - Seen: the pantry has two jars that read "Mango", and Spring rolls stays on at ฿80. Likewise, Lime can be renamed "Squid" followed by U+202C, U+2069, U+200C, U+200D or U+FE0F, or given a name that's only U+202C. And with "Squid" pasted between those two marks, Enter in the Add box adds the dish Grilled squid.
3. **A lost pick stops being named when a different choice is changed.** Open Sunset for two, and tick Dried shrimp under "Pad thai, Toppings": ฿435. Another tab marks Dried shrimp sold out, and the dialog says that it took it out. Untick Green curry under Mains.
   - Right: the notice stays. README.md says that it does "until the guest changes that choice or starts over", and her Pad thai and its Toppings are untouched.
   - Seen: the notice goes. With Green curry ticked again, the order is ฿420 and nothing says that it lost its topping.
4. **A click after a rename opens the wrong ingredient.** In the recipe book's Pantry folder, open Lime and type the name "Thai lime". With the cursor still in that field, click Peanuts in the tree.
   - Right: Peanuts opens, since that's what she clicked. Her next tick or stand-in is meant for it.
   - Seen: Pineapple opens.

### For the owner to decide

These look deliberate, or README.md names them. I saw each one.

- **A swap that brings an allergen gets no warning in the ripple.** With Peanuts standing in for a sold-out Lime, it says "The sea is calm". The peanut-free menu falls from 19 dishes to 13, under the line "With stand-ins, everything is still on the menu." The labels are right, but nothing says that a menu printed that morning is now unsafe. The reasons read "Peanuts has peanuts (in Nam jim)", with no word of Lime.
- **Only a new dish or set waits for Ready.** Add Pad thai to Sweets, and it's printed there at once, "from ฿0". A new ingredient that's added to a section is printed at ฿0 too.
- **A ready dish goes by whatever it still lists.** With Lime as its only part, Grilled squid is labeled "Vegetarian", with no allergens.
- **Two tabs that save in the same instant lose a change, and don't say so.** A script marked Squid in one and Coconut in the other. One mark was lost in each of 20 tries. A person is unlikely to manage it.
- **A replaced book is gone after a reload.** "Start an empty menu" does say to download it first, but Undo is the only other way back.
- **A numbered option can't be looked up.** Put a dish called Tofu in a section and in Protein. Pad thai offers "Tofu 1" and "Tofu 2", and nothing says which is the dish that's printed as "Tofu".
- **The sample's requests don't turn unknown.** Move Mild to Plants, and it counts as free of all nine allergens. It came with "None of these" ticked, which on its form looks just like a request with no tick.
- **The ripple counts a dish once for each section.** With Grilled squid in two sections and Squid sold out, it says "2 off the menu", and lists that dish twice.

## 2027-01-09, at b12a7a5

I found three more small bugs. The first breaks rule 5, and two are on paper. I looked where the review above didn't, and didn't try its bugs again.

### What I tried

All of it was on the built page, in Chromium, with its own mouse, key and touch events.

- Printing to PDF: A4, Letter, A5, A6 and landscape, in dark mode, with a dialog or a notice open, and with long sections. In the 19 PDFs whose text I compared with the screen's, nothing was missing.
- Double clicks, dragging a line while its price is unsaved, Undo and Redo while typing, Ctrl+Z, the Add box by keyboard, and a screen 320 pixels wide.
- Thai names and digits, other locales and time zones, and a page left open past midnight.
- A frozen tab, the Back button, storage that's refused, two unread books in turn, and a tab that still runs the version before stand-ins. That tab says that it can't save, and loses no stand-in.
- Files with a byte order mark, a repeated id or a tenth allergen, and one without ticks.
- A book of 98,000 parts, a choice of 3,000 options, and a dish that doubles at each of nine levels. The slowest step took about 3 s.

I didn't try a real phone, a real printer or another browser. There was no Thai font, so I didn't see how Thai is drawn.

### Bugs, worst first

Each starts from the sample café.

1. **Tofu still turns into chicken, for a guest who taps Tofu.** Open Pad thai, and tap Tofu and Fish sauce, which are already selected: ฿110. Another tab marks Tofu sold out.
   - Right: Tofu is taken out and named, and there's no total until she picks again. Rule 5 says that the page never replaces a guest's pick. Only an untouched dialog follows the cheapest order, and she has tapped both of her picks.
   - Seen: the order has Chicken and costs ฿130, with no notice. It's the same by mouse and by touch.
2. **A long section prints sheets with no dish on them.** Add eight dishes to Wok and curry, each made of Protein, Rice, Heat and Wok sauce, and switch on Ready. Print on A4.
   - Right: a heading is on the same sheet as its first dish. Printing the menu is what the page is for, and 11 dishes is an ordinary section.
   - Seen: sheet 3 of 5 has only the words "Wok and curry". With all 20 of the sample's dishes in Set meals and no other section, sheet 1 has only the masthead, sheet 2 only "Set meals", and the first dish is on sheet 3. On A5, even the unchanged sample has no dish on sheet 1.
3. **A second emoji is printed over the dish's name.** Give Som tam the emoji 🔥🔥🔥 or 🌶️🌶️, as a café does to say how hot it is.
   - Right: the name can be read, since the field accepted them.
   - Seen: the flames cover most of "Som", on screen and on paper. The second chilli covers its S.

### For the owner to decide

I saw each of these. An owner might accept them, but they could hurt someone.

- **A reason can blame only the sauce, when the dish has the allergen too.** Add Fish sauce to Grilled squid itself, and avoid fish. Its whole reason is "Fish sauce has fish (in Nam jim)", just as before. The dish is rightly left out, but a waiter could take it to be safe without its dip.
- **Only the first sheet says whose menu it is.** Sheet 2 of the peanut-free menu doesn't give the needs, so it could be mixed up with sheet 2 of the whole menu. On A4, both of those menus put "Traces of any of them are possible" on a third sheet with no dish, which is easily thrown away.
- **Enter in the Add box takes any name that has the typed letters.** "Ice" in Fruit shake adds the dish Coconut ice cream, and the shake then goes off when Coconut runs out. In Sweets, a click in the empty box and Enter puts Banana on the menu at ฿0. The list does highlight them first.
- **Visible characters can make twins too.** "Bird's eye chilli" can be added again with a curly apostrophe, though the first is suggested. So can แตงกวา (cucumber) with เ typed twice for แ, and then the first isn't suggested. Marking one sold out leaves the other's dish on sale.
- **A dish inside a dish has extras that its line doesn't mention.** Give Beach skewers a choice of side that offers Som tam. It prints just "Som tam", and the dialog charges ฿15 for Dried shrimp on it. Only sets say that a dish's picks are extra.
- **A price with ฿ in it is refused, but Ready still goes on.** Type "฿120" for a new dish, and click Ready. It's printed at ฿0. The notice says only "Price in Small plates: This isn't valid."
- **With storage full to the last byte, dismissing an unread book's notice destroys its text.** README.md says that it stays as `book.dismissed`. I had to fill the storage by script.

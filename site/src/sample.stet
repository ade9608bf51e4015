// The café that a first visit shows.
import ./allergens { Allergen, after_press }
import ./book { Book, Entry, Line, menu_id }
import ./recipe { Id, Kind, Rule, Source }

pub fn sample_book() -> Book {
  var cafe = Writer { book: Book("Sabai Sabai") }
  cafe.book.entry(menu_id).note = "Beach café · Klong Nin, Koh Lanta"
  stock_pantry(edit cafe)
  tick_allergens(edit cafe)
  make_sauces(edit cafe)
  add_choices(edit cafe)
  add_savory_dishes(edit cafe)
  add_sweets(edit cafe)
  add_sets(edit cafe)
  add_sections(edit cafe)
  cafe.book
}

fn stock_pantry(edit cafe: Writer) {
  cafe.ingredients(:seafood, "🦑 Squid, 🦐 Prawns, 🐟 Sea bass, 🍶 Fish sauce, 🦪 Oyster sauce")
  cafe.ingredients(:seafood, "🫙 Shrimp paste, 🍤 Dried shrimp")
  cafe.ingredients(:meat, "🐔 Chicken, 🐖 Pork")
  cafe.ingredients(:egg_or_dairy, "🥚 Egg, 🥛 Condensed milk")
  cafe.ingredients(
    :plant,
    "🥥 Coconut, 🧈 Tofu, 🍄 Mushrooms, 🌽 Sweetcorn, 🥭 Mango, 🍍 Pineapple",
  )
  cafe.ingredients(
    :plant,
    "🍌 Banana, 🥒 Green papaya, 🍋 Lime, 🌶️ Chilli, 🌾 Lemongrass, 🌿 Holy basil",
  )
  cafe.ingredients(
    :plant,
    "🥜 Peanuts, 🫘 Tamarind, 🍶 Soy sauce, 🍜 Rice noodles, 🍚 Jasmine rice",
  )
  cafe.ingredients(:plant, "🍙 Sticky rice, 🫓 Flour, 🍵 Thai tea")
  cafe.ingredients(:request, " Mild,  Medium,  Thai hot")
}

fn tick_allergens(edit cafe: Writer) {
  cafe.tick(:peanuts, "Peanuts")
  cafe.tick(:shellfish, "Squid, Prawns, Oyster sauce, Shrimp paste, Dried shrimp")
  cafe.tick(:fish, "Sea bass, Fish sauce")
  cafe.tick(:egg, "Egg")
  cafe.tick(:dairy, "Condensed milk")
  cafe.tick(:gluten, "Oyster sauce, Soy sauce, Flour")
  cafe.tick(:soy, "Oyster sauce, Soy sauce, Tofu")
}

fn make_sauces(edit cafe: Writer) {
  cafe.choice("Seasoning", 1, 1, "Fish sauce, Soy sauce")
  cafe.sauce("Coconut milk", "Coconut")
  cafe.sauce("Coconut rice", "Jasmine rice, Coconut milk")
  cafe.sauce("Peanut sauce", "Peanuts, Coconut milk, Tamarind")
  cafe.sauce("House paste", "Chilli, Lemongrass, Shrimp paste")
  cafe.sauce("Jay paste", "Chilli, Lemongrass, Soy sauce")
  cafe.sauce("Nam jim", "Lime, Chilli, Fish sauce")
  cafe.sauce("Chilli jam", "Chilli, Tamarind, Dried shrimp")
  cafe.sauce("Tom yum broth", "Lemongrass, Lime, Chilli jam")
  cafe.sauce("Pad thai sauce", "Tamarind, Seasoning")
}

fn add_choices(edit cafe: Writer) {
  cafe.choice("Protein", 1, 1, "Tofu, Chicken 20, Pork 20, Squid 40, Prawns 60")
  cafe.choice("Rice", 1, 1, "Jasmine rice, Sticky rice, Coconut rice 15")
  cafe.choice("Heat", 1, 1, "Mild, Medium, Thai hot")
  cafe.choice("Toppings", 0, 2, "Peanuts 5, Dried shrimp 15")
  cafe.choice("On top", 0, 1, "Egg 15")
  cafe.choice("Curry paste", 1, 1, "House paste, Jay paste 10")
  cafe.choice("Wok sauce", 1, 1, "Oyster sauce, Soy sauce")
  cafe.choice("In the pot", 1, 1, "Squid, Mushrooms 10, Prawns 40")
  cafe.choice("On the stick", 1, 1, "Chicken, Tofu")
  cafe.choice("Skewers", 2, 3, "Squid 30, Sweetcorn 35, Mushrooms 45, Pork 50, Prawns 70")
  cafe.choice("Dip", 1, 1, "Nam jim, Peanut sauce")
  cafe.choice("Fruit", 1, 2, "Banana 10, Pineapple 15, Mango 25")
}

fn add_savory_dishes(edit cafe: Writer) {
  cafe.dish("🥟 Spring rolls", "Crisp, with glass-thin pastry", "Flour, Mushrooms, Rice noodles")
  cafe.dish(
    "🥗 Som tam",
    "Green papaya, pounded to order",
    "Green papaya, Lime, Seasoning, Heat, Toppings",
  )
  cafe.dish("🍢 Satay", "Four sticks, with peanut sauce", "On the stick, Peanut sauce")
  cafe.dish("🍲 Tom yum", "Hot and sour, with our own chilli jam", "Tom yum broth, In the pot")
  cafe.dish("🦑 Grilled squid", "Whole, over charcoal, with nam jim", "Squid, Nam jim")
  cafe.dish("🦐 Tamarind prawns", "Sweet, sour and sticky", "Prawns, Tamarind, Fish sauce")
  cafe.dish("🐟 Lime sea bass", "Steamed whole with lemongrass", "Sea bass, Lemongrass, Nam jim")
  cafe.dish("🔥 Beach skewers", "Build a plate from the grill", "Skewers, Dip")
  cafe.dish(
    "🍜 Pad thai",
    "Rice noodles, egg and tamarind",
    "Rice noodles, Egg, Protein, Pad thai sauce, Toppings",
  )
  cafe.dish(
    "🍛 Green curry",
    "Simmered in fresh coconut milk",
    "Coconut milk, Protein, Curry paste, Rice",
  )
  cafe.dish(
    "🌿 Pad kra pao",
    "Holy basil stir-fry",
    "Holy basil, Chilli, Protein, Wok sauce, Rice, On top",
  )
}

fn add_sweets(edit cafe: Writer) {
  cafe.dish("🥭 Mango sticky rice", "With salted coconut cream", "Mango, Sticky rice, Coconut milk")
  cafe.dish("🍨 Coconut ice cream", "Served in the shell", "Coconut milk")
  cafe.dish("🥞 Banana roti", "Folded on the griddle", "Flour, Banana, Egg, Condensed milk")
  cafe.dish("🥥 Young coconut", "Cold, with a straw and a spoon", "Coconut")
  cafe.dish("🧋 Thai iced tea", "Strong, sweet and orange", "Thai tea, Condensed milk")
  cafe.dish("🍹 Fruit shake", "Just fruit and ice", "Fruit")
}

fn add_sets(edit cafe: Writer) {
  cafe.choice("Main", 1, 1, "Pad thai, Pad kra pao")
  cafe.choice("Drink", 1, 1, "Young coconut, Thai iced tea 10")
  cafe.set("🌴 Hammock lunch", "One plate and something cold", "Main, Drink")

  cafe.choice("Starter", 1, 1, "Satay, Spring rolls, Tom yum 30")
  cafe.choice("Mains", 2, 2, "Green curry, Pad thai, Pad kra pao 20")
  cafe.choice("Dessert", 1, 1, "Coconut ice cream, Mango sticky rice 30")
  cafe.set(
    "🌅 Sunset for two",
    "Three courses, with your feet in the sand",
    "Starter, Mains, Dessert",
  )

  cafe.choice("From the boat", 2, 2, "Grilled squid, Tamarind prawns 40, Lime sea bass 120")
  cafe.set(
    "🎣 Fisherman's supper",
    "This morning's catch, to share",
    "Tom yum, From the boat, Rice",
  )
}

fn add_sections(edit cafe: Writer) {
  cafe.section("Set meals", "Hammock lunch 160, Sunset for two 420, Fisherman's supper 560")
  cafe.section("Small plates", "Spring rolls 80, Som tam 90, Satay 110, Tom yum 140")
  cafe.section(
    "From the grill",
    "Beach skewers 60, Grilled squid 220, Tamarind prawns 260, Lime sea bass 340",
  )
  cafe.section("Wok and curry", "Pad thai 110, Pad kra pao 100, Green curry 130")
  cafe.section("Sweets", "Mango sticky rice 110, Coconut ice cream 70, Banana roti 60")
  cafe.section("Drinks", "Young coconut 60, Thai iced tea 55, Fruit shake 50")
}

// Builds a book from lists such as "Tofu, Chicken 20", in which a number is a price. A title begins
// with its emoji and a space.
type Writer { book: Book, ids: Map<Text, Id> = Map() }

// Each has none of the allergens, until it's ticked.
fn Writer.ingredients(edit self, source: Source, titles: Str) {
  for title in titles.split_text(", ") {
    id = @add(title, :ingredient(source), "", "")
    @book.entry(id).allergens = []
  }
}

fn Writer.tick(edit self, allergen: Allergen, names: Str) {
  for name in names.split_text(", ") {
    edit entry = @book.entry(@id(name))
    entry.allergens = after_press(entry.allergens, allergen, true)
  }
}

fn Writer.sauce(edit self, name: Str, parts: Str) { _ = @add(" {name}", :sauce, "", parts) }

fn Writer.choice(edit self, name: Str, least: Size, most: Size, options: Str) {
  _ = @add(" {name}", :choice(Rule { least, most }), "", options)
}

fn Writer.dish(edit self, title: Str, note: Str, parts: Str) { _ = @add(title, :dish, note, parts) }

fn Writer.set(edit self, title: Str, note: Str, parts: Str) { _ = @add(title, :set, note, parts) }

fn Writer.section(edit self, name: Str, dishes: Str) {
  id = @add(" {name}", :section, "", dishes)
  @book.entry(menu_id).lines.push(Line { part: id })
}

fn Writer.add(edit self, title: Str, kind: Kind, note: Str, parts: Str) -> Id {
  (emoji, some(name)) = title.cut(' ') else panic("a title has a space")
  lines = parts.split_text(", ").list().filter(part => part != "").map(part => @line(part))
  id = @book.add(Entry { name, kind, emoji, note, lines })
  @ids[name] = id
  id
}

fn Writer.line(self, text: Str) -> Line {
  if text.cut_last(' ') is (name, some(digits)) and digits.to_int() is some(price) {
    return Line { part: @id(name), price }
  }

  Line { part: @id(text) }
}

fn Writer.id(self, name: Str) -> Id {
  @ids.get(name) else panic("{name} is added before it's used")
}

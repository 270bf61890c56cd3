// An item's name with a picture, which is guessed from the name so that nobody has to choose one.
import unicode

// A word of the name has to begin with one of these. The first that fits wins, so that cherry
// tomatoes are tomatoes and a grapefruit isn't a grape.
const pictures: List<(Text, Text)> = [
  ("tomato", "🍅"),
  ("yam", "🍠"),
  ("potato", "🥔"),
  ("grapefruit", "🍊"),
  ("banana", "🍌"),
  ("plantain", "🍌"),
  ("pineapple", "🍍"),
  ("granny", "🍏"),
  ("apple", "🍎"),
  ("avocado", "🥑"),
  ("lemon", "🍋"),
  ("lime", "🍋\u{200d}🟩"),
  ("jalape", "🌶️"),
  ("chil", "🌶️"),
  ("pepper", "🫑"),
  ("orange", "🍊"),
  ("mandarin", "🍊"),
  ("clementine", "🍊"),
  ("grape", "🍇"),
  ("watermelon", "🍉"),
  ("melon", "🍈"),
  ("cantaloupe", "🍈"),
  ("onion", "🧅"),
  ("shallot", "🧅"),
  ("pear", "🍐"),
  ("peach", "🍑"),
  ("nectarine", "🍑"),
  ("cherr", "🍒"),
  ("strawberr", "🍓"),
  ("blueberr", "🫐"),
  ("mango", "🥭"),
  ("kiwi", "🥝"),
  ("coconut", "🥥"),
  ("garlic", "🧄"),
  ("ginger", "🫚"),
  ("carrot", "🥕"),
  ("corn", "🌽"),
  ("cucumber", "🥒"),
  ("zucchini", "🥒"),
  ("courgette", "🥒"),
  ("broccoli", "🥦"),
  ("eggplant", "🍆"),
  ("aubergine", "🍆"),
  ("mushroom", "🍄"),
  ("pumpkin", "🎃"),
  ("bean", "🫛"),
  ("peas", "🫛"),
  ("lettuce", "🥬"),
  ("cabbage", "🥬"),
  ("kale", "🥬"),
  ("spinach", "🥬"),
  ("celery", "🥬"),
  ("cilantro", "🌿"),
  ("parsley", "🌿"),
  ("basil", "🌿"),
  ("asparagus", "🌿"),
]

fn picture_for(name: Str) -> Text {
  lowered = unicode.lower(name)
  for (start, picture) in pictures {
    if lowered.words().list().any(word => word.starts_with(start)) { return picture }
  }

  "🧺"
}

expect picture_for("Cherry Tomatoes") == "🍅" and picture_for("Grapefruit") == "🍊"
expect picture_for("Asparagus") == "🌿" and picture_for("Kohlrabi") == "🧺"

// The style sheet draws the picture, so it isn't read aloud, searched or copied with the name.
pub view Picture(name: Str) {
  <span class="picture" aria-hidden="true" data-picture={picture_for(name)}></span>
}

pub view ItemLabel(name: Str) {
  <span class="item-label"><Picture name={name}/>{name}</span>
}

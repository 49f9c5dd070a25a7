// Suggestions for the species field. Any other name can be typed.
import ../../share/names

const max_suggestions = 8

// Birds of parks and wetlands in Europe and North America.
const common = """
  American Coot, American Crow, American Goldfinch, American Robin, American Wigeon, Bald Eagle,
  Barn Swallow, Belted Kingfisher, Black-capped Chickadee, Black-headed Gull, Blackcap, Blue Jay,
  Blue Tit, Bufflehead, Canada Goose, Carrion Crow, Cedar Waxwing, Chaffinch, Chiffchaff,
  Common Buzzard, Common Goldeneye, Common Grackle, Common Gull, Common Kestrel,
  Common Kingfisher, Common Moorhen, Common Pochard, Common Redshank, Common Snipe, Common Swift,
  Common Tern, Dark-eyed Junco, Double-crested Cormorant, Downy Woodpecker, Dunlin, Dunnock,
  Eurasian Blackbird, Eurasian Coot, Eurasian Curlew, Eurasian Jay, Eurasian Magpie,
  Eurasian Teal, Eurasian Wigeon, Eurasian Wren, European Goldfinch, European Robin,
  European Starling, Fieldfare, Gadwall, Great Blue Heron, Great Cormorant, Great Crested Grebe,
  Great Egret, Great Spotted Woodpecker, Great Tit, Green-winged Teal, Grey Heron, Greylag Goose,
  Herring Gull, House Finch, House Sparrow, Jackdaw, Killdeer, Little Egret, Little Grebe,
  Long-tailed Tit, Mallard, Mourning Dove, Mute Swan, Northern Cardinal, Northern Lapwing,
  Northern Pintail, Northern Shoveler, Osprey, Peregrine Falcon, Red-tailed Hawk,
  Red-winged Blackbird, Redwing, Reed Bunting, Ring-billed Gull, Rock Pigeon, Rook, Song Sparrow,
  Song Thrush, Tree Swallow, Tufted Duck, Turkey Vulture, Wood Duck, Woodpigeon
  """

// The names that are already in the count come first, so that everyone uses the same ones.
pub fn suggest(typed: Str, reported: [Text]) -> List<Text> {
  wanted = names.rough_key(typed)
  var offered = Set<Text>(), found = List<Text>()
  for name in reported + common.split(',').list().map(listed => Text(listed.trim())) {
    key = names.rough_key(name)
    if key.contains(wanted) and offered.add(key) { found.push(name) }
    if found.size == max_suggestions { break }
  }

  found
}

expect suggest("TEAL", ["Wren", "green winged teal"]) == ["green winged teal", "Eurasian Teal"]
expect suggest("", []).size == 8 and suggest("dodo", []).is_empty()

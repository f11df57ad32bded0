// Lists of ages that a well can start from, youngest first, as in the International
// Chronostratigraphic Chart.
import unicode

pub data AgeList { key title: Text, ages: List<Text> }

pub const standard_lists: List<AgeList> = [
  AgeList("Cenozoic epochs", "Holocene Pleistocene Pliocene Miocene Oligocene Eocene Paleocene"),
  AgeList(
    "Neogene stages",
    "Piacenzian Zanclean Messinian Tortonian Serravallian Langhian Burdigalian Aquitanian",
  ),
  AgeList(
    "Paleogene stages",
    "Chattian Rupelian Priabonian Bartonian Lutetian Ypresian Thanetian Selandian Danian",
  ),
  AgeList(
    "Late Cretaceous stages",
    "Maastrichtian Campanian Santonian Coniacian Turonian Cenomanian",
  ),
  AgeList("Early Cretaceous stages", "Albian Aptian Barremian Hauterivian Valanginian Berriasian"),
  AgeList(
    "Late and Middle Jurassic stages",
    "Tithonian Kimmeridgian Oxfordian Callovian Bathonian Bajocian Aalenian",
  ),
]

fn AgeList.new(title: Str, names: Str) -> AgeList {
  AgeList { title, ages: names.words().list().map(name => Text(name)) }
}

pub fn AgeList.added_to(self, listed: [Text]) -> List<Text> {
  listed + @ages.filter(age => not is_listed(age, listed))
}

pub fn is_listed(name: Str, listed: [Text]) -> Bool {
  listed.any(other => unicode.name_key(other) == unicode.name_key(name))
}

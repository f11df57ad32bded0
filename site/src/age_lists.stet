// Lists of ages that a well can start from, youngest first, as in the International
// Chronostratigraphic Chart.

pub data AgeList { key title: Text, ages: List<Text> }

pub const standard_lists: List<AgeList> = [
  AgeList("Cenozoic epochs", "Holocene Pleistocene Pliocene Miocene Oligocene Eocene Paleocene"),
  AgeList(
    "Neogene stages",
    "Piacenzian Zanclean Messinian Tortonian Serravallian Langhian Burdigalian Aquitanian",
  ),
  AgeList(
    "Paleogene stages",
    "Chattian Rupelian Priabonian Bartonian Lutetian Ypresian Thanetian Selandian Danian",
  ),
  AgeList(
    "Late Cretaceous stages",
    "Maastrichtian Campanian Santonian Coniacian Turonian Cenomanian",
  ),
  AgeList("Early Cretaceous stages", "Albian Aptian Barremian Hauterivian Valanginian Berriasian"),
  AgeList(
    "Late and Middle Jurassic stages",
    "Tithonian Kimmeridgian Oxfordian Callovian Bathonian Bajocian Aalenian",
  ),
]

fn AgeList.new(title: Str, names: Str) -> AgeList {
  AgeList { title, ages: names.words().list().map(name => Text(name)) }
}

// Lists of ages that a well can start from, youngest first, as in the International
// Chronostratigraphic Chart.
import ../../share/naming

pub data AgeList { key title: Text, ages: List<Text> }

pub const standard_lists: List<AgeList> = [
  AgeList("Cenozoic epochs", "Holocene Pleistocene Pliocene Miocene Oligocene Eocene Paleocene"),
  AgeList(
    "Neogene stages",
    "Piacenzian Zanclean Messinian Tortonian Serravallian Langhian Burdigalian Aquitanian",
  ),
  AgeList(
    "Paleogene stages",
    "Chattian Rupelian Priabonian Bartonian Lutetian Ypresian Thanetian Selandian Danian",
  ),
  AgeList(
    "Late Cretaceous stages",
    "Maastrichtian Campanian Santonian Coniacian Turonian Cenomanian",
  ),
  AgeList("Early Cretaceous stages", "Albian Aptian Barremian Hauterivian Valanginian Berriasian"),
  AgeList(
    "Late and Middle Jurassic stages",
    "Tithonian Kimmeridgian Oxfordian Callovian Bathonian Bajocian Aalenian",
  ),
]

fn AgeList.new(title: Str, names: Str) -> AgeList {
  AgeList { title, ages: names.words().list().map(name => Text(name)) }
}

// Puts each age that's missing just before the first that the chart has as older, or at the end.
pub fn AgeList.added_to(self, listed: [Text]) -> List<Text> {
  var longer: List<Text> = listed
  for age in @ages {
    if is_listed(age, longer) { continue }
    place = place_in_chart(age) else panic("every standard age is in the chart")
    older = longer.find_where(other => place_in_chart(other) is some(at) and at > place)
    longer.insert(older else longer.size, age)
  }

  longer
}

// Every standard age, youngest first. An epoch comes just before its own stages.
const chart = """
  holocene
  pleistocene
  pliocene piacenzian zanclean
  miocene messinian tortonian serravallian langhian burdigalian aquitanian
  oligocene chattian rupelian
  eocene priabonian bartonian lutetian ypresian
  paleocene thanetian selandian danian
  maastrichtian campanian santonian coniacian turonian cenomanian
  albian aptian barremian hauterivian valanginian berriasian
  tithonian kimmeridgian oxfordian callovian bathonian bajocian aalenian
  """

fn place_in_chart(name: Str) -> Int? { chart.words().list().find(naming.key(name)) }

pub fn is_listed(name: Str, listed: [Text]) -> Bool {
  listed.any(other => naming.key(other) == naming.key(name))
}

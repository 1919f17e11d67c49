// What the first release gave, which players' bests and links depend on. Those hold only a sky's
// name, a greeting and a drawing, and are scored afresh. So if a test here fails, old scores have
// changed. Don't edit its numbers: put the change in a new sky, and add that sky's rows.
import crc
import ./attempt { fly }
import ./lettering { Banner }
import ./postcard
import ./sky { Spot }
import ./vector { Vector }
import ./weather { Puzzle, Weather }

// This changes if any point moves by a thousandth of a pixel.
fn fingerprint(points: [Vector]) -> Text {
  crc.crc32(0, points.map(point => "{point.x.to_fixed(3)},{point.y.to_fixed(3)}").join(" ")).hex(8)
}

// No current is narrow enough to pass between these.
fn grid() -> List<Spot> {
  var spots = List<Spot>()
  for x in 0..=1000 by 50 {
    for y in 0..=600 by 50 { spots.push(Spot { x, y }) }
  }

  spots
}

// The key that a sky's best is saved under, its arrival, its vapor, and where the grid lands.
fn wind_of(weather: Weather) -> (Text, Int, Int, Text) {
  forecast = weather.puzzle().level.forecast
  landings = grid().map(puff => forecast.landing(puff))
  (weather.puzzle().key(), forecast.arrival, forecast.vapor, fingerprint(landings))
}

test wind_of {
  :dawn      => ("dawn:HI", 90, 130, "8ef4e53f")
  :morning   => ("morning:HEY", 90, 200, "adacfdf7")
  :noon      => ("noon:HELLO", 120, 230, "8e029db7")
  :afternoon => ("afternoon:CIAO", 120, 200, "a33488e6")
  :evening   => ("evening:HOLA", 120, 210, "999bd2d5")
  :sunset    => ("sunset:ALOHA", 120, 250, "338f793e")
  :dusk      => ("dusk:AHOY!", 150, 220, "436deec6")
  :night     => ("night:WELCOME", 150, 400, "9b019752")
}

// How many dots a greeting has in a sky, where they are, and the vapor that it needs.
fn greeting_in(weather: Weather, greeting: Str) -> (Int, Text, Int) {
  level = Puzzle(weather, greeting).level
  (level.dots.size, fingerprint(level.dots), level.answer.size)
}

// In each sky, one of these is as tall as the banner, and another is as wide.
test greeting_in {
  :dawn, "HI"           => (41, "e94fbc82", 89)
  :dawn, "BO"           => (55, "2999684e", 118)
  :dawn, "I I I I I"    => (50, "42ab290b", 103)
  :morning, "HEY"       => (60, "443273ff", 150)
  :morning, "BO"        => (50, "e0b33bf1", 127)
  :morning, "I I I I I" => (50, "138fe4e8", 130)
  :noon, "HELLO"        => (81, "1fda0369", 169)
  :noon, "BO"           => (43, "cdfeeb61", 104)
  :afternoon, "CIAO"    => (69, "b33a3946", 141)
  :afternoon, "BO"      => (43, "6e039a80", 92)
  :evening, "HOLA"      => (77, "8a78702b", 155)
  :evening, "BO"        => (49, "b39bb552", 111)
  :evening, "MAMA"      => (90, "20897f0b", 190)
  :sunset, "ALOHA"      => (83, "1691abba", 192)
  :sunset, "BO"         => (43, "2849fb13", 127)
  :dusk, "AHOY!"        => (70, "ace9ed58", 162)
  :dusk, "BO"           => (41, "9947ed47", 88)
  :night, "WELCOME"     => (112, "cbe0cd21", 317)
  :night, "BO"          => (38, "018bda3d", 100)
}

fn dots_of(letters: Str) -> Text {
  banner = Banner { center: Vector { x: 500.0, y: 300.0 }, width: 1000.0, height: 150.0 }
  fingerprint(lettering.dots_of(lettering.lay_out(letters, banner)))
}

test dots_of {
  "ABCDEFG"  => "f91e8a43"
  "HIJKLMN"  => "400dd2f7"
  "OPQRSTU"  => "8ec8d140"
  "VWXYZ !?" => "6ee80270"
}

// The next two tables are from the release that added these characters, and gave greetings room.
fn dots_of_later(letters: Str) -> Text { dots_of(letters) }

test dots_of_later {
  "0123456"  => "c4dca9ac"
  "789',.-&" => "162be7d0"
  "ÁÀÂÄÃÅÇ"  => "1bf63f2e"
  "ÉÈÊËÍÌÎÏ" => "fb3b204e"
  "ÑÓÒÔÖÕ"   => "2882d993"
  "ÚÙÛÜ"     => "10abcd8f"
}

fn later_greeting_in(weather: Weather, greeting: Str) -> (Int, Text, Int, Int) {
  (dots, places, needed) = greeting_in(weather, greeting)
  (dots, places, needed, Puzzle(weather, greeting).level.forecast.vapor)
}

test later_greeting_in {
  :dawn, "HAPPY 40TH"          => (104, "959f837d", 226, 290)
  :dawn, "GET WELL SOON"       => (136, "8cb2f26e", 273, 350)
  :morning, "HAPPY 40TH"       => (104, "30348a71", 247, 310)
  :morning, "GET WELL SOON"    => (136, "e20fb846", 323, 410)
  :noon, "HAPPY 40TH"          => (104, "49521141", 224, 280)
  :noon, "GET WELL SOON"       => (136, "a24ae2eb", 289, 370)
  :afternoon, "HAPPY 40TH"     => (104, "cc263e30", 241, 310)
  :afternoon, "GET WELL SOON"  => (136, "993df833", 318, 400)
  :evening, "HAPPY 40TH"       => (104, "41d04575", 268, 340)
  :evening, "GET WELL SOON"    => (136, "91cc7e24", 319, 400)
  :sunset, "HAPPY 40TH"        => (104, "b1d442bd", 257, 330)
  :sunset, "GET WELL SOON"     => (136, "577f06f6", 298, 380)
  :dusk, "HAPPY 40TH"          => (104, "9564d835", 339, 430)
  :dusk, "GET WELL SOON"       => (136, "5214b9d7", 458, 580)
  :night, "HAPPY 40TH"         => (104, "ca1a605c", 281, 400)
  :night, "GET WELL SOON"      => (136, "4c91c819", 418, 530)
  :dawn, "ANNA"                => (54, "e354db18", 122, 160)
  :sunset, "SOPHIE"            => (74, "24ba9930", 177, 250)
  :morning, "ÇA!"              => (32, "9d8e5f24", 73, 200)
  :noon, "HAPPY BIRTHDAY ANNA" => (209, "4cd7aa13", 464, 580)
  :night, "HO HO HO HO HO"     => (130, "5450128d", 412, 520)
  :noon, "ZOË, AÑO ÅÇ"         => (123, "4bdc8c81", 265, 340)
  :noon, "JOSÉ"                => (73, "f84c5672", 153, 230)
}

// A link that was made by the first release, with an unsteady hand, and what it scored then.
pub data OldLink { sky: Text, greeting: Text, cloud: Text, points: Int, dots: Int }

fn link(sky: Str, greeting: Str, cloud: Str, points: Int, dots: Int) -> OldLink {
  OldLink { sky, greeting, cloud, points, dots }
}

pub const old_links: List<OldLink> = [
  link("dawn", "HI", "705a647q559m5fd0838b9d6e9g8085b4dd57cl7jbg97ajb5", 5, 41),
  link("morning", "HEY", "245l4m8t4f8f5s7e8u98776pb9978c6nb386bl74f28ofi9g", 3, 60),
  link("noon", "HELLO", "2g3p2h6c4p666u8b7v6t7r9qb691age9dn99f9bhhl6mkb8j", 7, 81),
  link("afternoon", "CIAO", "brd9a3fdddfpcfcnf4bdg6b0e584dh7te97ncq4vg84ggq2s", 4, 69),
  link("evening", "HOLA", "3a9f6gbq629n7g9v6n5l8q71c13oh44oei5dj18umf94j0bh", 14, 77),
  link("sunset", "ALOHA", "8qbfbeam9sbmdidufncbh76oju6clf40o84ur07nto7nt1b0", 20, 83),
  link("dusk", "AHOY!", "h00kk63lla6vkk4uj5ahhjadhn8vfh9jdm67auap9tc0a18t", 11, 70),
  link("night", "WELCOME", "412t2s512g64558t55biacefcdcmbs8if04hkm4kn86en08q", 8, 112),
  link("night", "OH HI?", "5c6n2f814d7r7ne08qd595d5arb3btbtci8tji4ceq5dne58", 1, 74),
  link("noon", "SOPHIE", "4e51446u696k7nbk7p739o9ladatdfb8ej9egn7oil59k15c", 10, 89),
]

test "an old link scores what it did when it was sent" {
  sent = each(old_links)
  level = Puzzle(Weather.from_name(sent.sky) else panic("its sky has gone"), sent.greeting).level
  puffs = postcard.decode(sent.cloud) else panic("its drawing can't be read")
  expect (fly(level, puffs)?.points(), level.dots.size) == (some(sent.points), sent.dots)
}

test "no sky is left out of these tests" {
  weather = each(Weather.all)
  expect old_links.any(sent => sent.sky == weather.name and sent.greeting == weather.greeting)
}

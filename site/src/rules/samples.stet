// What a first visit shows. Every person, family and conversation here is invented.
import time { Date }
import ./archive { Archive }
import ./handout { Draft, Extract, Heading }
import ./marks { Kind, Protection, Use, Wish }
import ./span { Span }
import ./transcript { Details, Transcript }
import ./words { split_words }

const tea = """
  Kuia: Tēnā koe, e te tau. Kuhu mai, he makariri a waho.
  Moko: Tēnā koe, e Kui. Kei te pēhea koe?
  Kuia: Kei te pai ahau. He kapu tī māu?
  Moko: Āe, koa. Kei te aha koe?
  Kuia: Kei te tunu parāoa ahau. Tuatahi, horoia ō ringaringa. Tuarua, pokepokea te parāoa. Tuatoru, kuhuna ki te umu.
  Moko: Te kakara hoki! Nā wai koe i ako?
  Kuia: Nā tōku tuakana, nā Mere. I tētahi rā, i wareware ia ki tana keke, ā, ka pango katoa!
  Moko: Māku ngā rīhi e horoi.
  Kuia: Ka pai, e moko. Kia tūpato, he wera te wai.
  """

const garden = """
  Pōua: Mōrena, e te mokopuna. Haere mai ki te māra.
  Moko: Mōrena, e Pōua. Kai te aha koe?
  Pōua: Kai te hauhake au i kā rīwai. Tīkina te kete.
  Moko: E hia kā rīwai mō te tina?
  Pōua: Kia tekau. Whakaroko mai: waiho kā mea iti, kia tipu tonu ai.
  Moko: He ātaahua te raki i tēnei rā.
  Pōua: Āe, ekari ka ua ākuanei. Me hoki tāua ki te kāika.
  """

const bus = """
  Koro: Kia tere, e moko! Kei te haere mai te pahi.
  Moko: Kei hea ooku huu, e Koro?
  Koro: Kei raro i te teepu. Kaua e wareware ki too pootae.
  Moko: Kei te haere taaua ki hea?
  Koro: Ki te taaone, ki te hoko kai maa te whaanau.
  Moko: He aihikiriimi maaku?
  Koro: Aae, engari kaua e koorero ki too maamaa!
  """

const marked_on = Date { year: 2026, month: 9, day: 14 }
const issued_on = Date { year: 2026, month: 10, day: 19 }
const withdrawn_on = Date { year: 2026, month: 11, day: 23 }

pub fn sample_archive() -> Archive {
  var archive = Archive()
  fill(edit archive) catch _ { panic("the samples keep the archive's rules") }
  archive
}

fn fill(edit archive: Archive) {
  (tea_id, garden_id, bus_id) =
    (add_tea(edit archive), add_garden(edit archive), add_bus(edit archive))
  greeting = passage(tea_id, tea, "Kuia: Tēnā", "māu?")
  recipe = passage(tea_id, tea, "Tuatahi,", "umu.")
  potatoes = passage(garden_id, garden, "Whakaroko", "ai.")
  outing = passage(bus_id, bus, "Moko: Kei te haere", "maamaa!")
  issue(edit archive, "Welcoming a visitor", "Tuesday evening class", :home, [greeting])
  issue(edit archive, "Giving instructions", "Year 7 and 8", :classroom, [recipe, potatoes])
  issue(edit archive, "A trip to town", "Online beginners", :online, [outing])

  wish = Wish { uses: Use.all, by: "Ana Tauira", note: "The ice cream was meant to be a secret." }
  secret = passage(bus_id, bus, "Moko: He aihikiriimi", "maamaa!")
  archive.add_mark(secret, :withdrawal(wish), withdrawn_on)
}

fn add_tea(edit archive: Archive) -> Int {
  id = add(edit archive, tea, "He kapu tī", "Kuia Tauira", "Written with macrons", "Hine Tauira")
  marks: List<(Str, Str, Kind)> = [
    ("Kuia: Tēnā", "wai.", :acknowledgment("Shared by Kuia Tauira, with thanks to her whānau.")),
    ("Kuia: Tēnā", "ako?", agreed([:classroom, :home], "Hine Tauira")),
    ("Moko: Māku", "wai.", agreed([:classroom, :home], "Hine Tauira")),
    ("Kuia: Tēnā", "māu?", agreed([:online], "Hine Tauira")),
    ("Tuatahi,", "umu.", whole("The steps of the recipe go together.", "")),
    ("Tuatahi,", "umu.", :acknowledgment("The recipe is Mere Tauira’s.")),
    ("Nā tōku", "katoa!", whole("This is Mere’s story to tell.", "Mere Tauira")),
    ("Kuhu", "mai,", :phrase("Come in")),
    ("Kei te pēhea", "koe?", :phrase("How are you?")),
    ("He kapu", "māu?", :phrase("Would you like a cup of tea?")),
    ("horoia", "ringaringa.", :phrase("Wash your hands")),
    ("Kia", "tūpato,", :phrase("Be careful")),
  ]
  mark_all(edit archive, id, tea, marks)
  id
}

fn add_garden(edit archive: Archive) -> Int {
  id = add(edit archive, garden, "I te māra", "Pōua Tauira", "Southern k for ng", "Tama Tauira")
  marks: List<(Str, Str, Kind)> = [
    ("Pōua: Mōrena,", "kāika.", :acknowledgment("Shared by Pōua Tauira, in his own dialect.")),
    ("Pōua: Mōrena,", "kāika.", agreed([:classroom], "Tama Tauira")),
    ("Pōua: Mōrena,", "kete.", agreed([:home, :publication], "Tama Tauira")),
    ("Whakaroko", "ai.", whole("The advice needs its reason.", "")),
    ("Kai te aha", "koe?", :phrase("What are you doing?")),
    ("Whakaroko", "mai:", :phrase("Listen to me")),
    ("Me hoki", "kāika.", :phrase("We two should go home")),
  ]
  mark_all(edit archive, id, garden, marks)
  id
}

fn add_bus(edit archive: Archive) -> Int {
  id = add(edit archive, bus, "Te pahi ki te taaone", "Koro Tauira", "Double vowels", "Ana Tauira")
  marks: List<(Str, Str, Kind)> = [
    ("Koro: Kia", "maamaa!", :acknowledgment("Shared by Koro Tauira and his whaanau.")),
    ("Koro: Kia", "maamaa!", agreed([:classroom, :home, :online], "Ana Tauira")),
    ("Kia", "tere,", :phrase("Hurry up")),
    ("Kei hea", "huu,", :phrase("Where are my shoes?")),
  ]
  mark_all(edit archive, id, bus, marks)
  id
}

fn add(
  edit archive: Archive,
  text: Str,
  title: Str,
  speaker: Str,
  dialect: Str,
  contact: Str,
) -> Int {
  how_to_reach = "An invented contact"
  details = Details { title, speaker, dialect, contact, how_to_reach, is_sample: true }
  archive.add_transcript(
    Transcript.from_text(details, text) else panic("a sample has text"),
    marked_on,
  )
}

fn mark_all(edit archive: Archive, id: Int, text: Str, marks: [(Str, Str, Kind)]) {
  for (first, last, kind) in marks {
    archive.add_mark(passage(id, text, first, last), kind, marked_on)
  }
}

fn issue(edit archive: Archive, title: Str, audience: Str, use: Use, extracts: List<Extract>) {
  heading = Heading { title, teacher: "Whaea Tauira", audience }
  _ = archive.issue(Draft { heading, use, extracts }, issued_on)
}

fn agreed(uses: List<Use>, by: Str) -> Kind {
  :agreement(Wish { uses, by, note: "Over a cup of tea" })
}

fn whole(reason: Str, keeper: Str) -> Kind { :whole(Protection { reason, keeper }) }

// The passage from where `first` first appears to the next `last`.
fn passage(id: Int, text: Str, first: Str, last: Str) -> Extract {
  (before, some(after)) = text.cut_text(first) else panic("the sample has its first words")
  (between, some(_)) = after.cut_text(last) else panic("the sample has its last words")
  start = split_words(before).size
  Extract {
    transcript: id,
    span: Span { start, end: start + split_words(first + between + last).size },
  }
}

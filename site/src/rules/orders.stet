// The shop's order book. Its puzzles were picked from the setter's work, and are solved as the page
// is built.
import ./jobs { Job }
import ./notation
import ./setter { Grade }

fn order(id: Int, grade: Grade, title: Str, note: Str, written: Str) -> Job {
  puzzle = notation.read_board(written) catch _ { panic("an order breaks the shop's rules") }
  Job { id: "{id}", grade, title, note, puzzle }
}

pub const order_book: List<Job> = [
  order(
    1,
    :apprentice,
    "The Parish Newsletter",
    "Three readers sent three answers, and we have only one fruit basket.",
    "4 / r00=3 r10=0 r20=2 r30=1 c02=1 o01=2 o11=1 +02=2 +22=1 / r c o",
  ),
  order(
    2,
    :apprentice,
    "The Twins' Quarrel",
    "Each of them says the other got it wrong. It has been a long week.",
    "4 / c00=1 c02=3 c03=3 +02=3 +12=3 +21=5 / c o #",
  ),
  order(
    3,
    :apprentice,
    "A Café Place Mat",
    "People stay for hours over one coffee, arguing with the table.",
    "4 / r00=3 c01=3 c02=1 o01=3 o02=2 o10=1 o22=2 +30=1 / r c #",
  ),
  order(
    4,
    :apprentice,
    "The Cereal Box",
    "The answer is printed under the flap. Well, an answer is.",
    "4 / r00=1 r10=1 c01=1 o20=1 +01=1 +20=2 +22=1 +32=0 / r c o",
  ),
  order(
    5,
    :apprentice,
    "Friday's Homework",
    "I marked most of the class wrong, and now they have a spokesman.",
    "4 / r10=3 r20=1 o01=3 o11=3 o12=2 +00=2 +02=3 +13=2 +30=0 +32=2 / r c #",
  ),
  order(
    6,
    :apprentice,
    "The Christmas Cracker",
    "The joke is meant to be bad. The puzzle was not.",
    "4 / r30=1 c00=2 o00=2 o01=3 o02=3 o21=1 o22=1 +12=3 +23=2 +31=1 / c o #",
  ),
  order(
    7,
    :journeyman,
    "The Ferry Magazine",
    "The crossing takes forty minutes. Some passengers have gone back and forth all day.",
    "5 / r00=4 r30=4 r40=5 o03=3 o10=3 o13=2 o21=1 o32=4 +13=3 +23=3 / r c +",
  ),
  order(
    8,
    :journeyman,
    "The Tiler's Plan",
    "I followed it to the letter, and so did my brother. The two bathrooms don't match.",
    "5 / o00=1 o13=4 o21=2 +02=3 +44=2 #11=6 #13=7 #31=6 #32=6 #43=4 / r c +",
  ),
  order(
    9,
    :journeyman,
    "A Knitting Chart",
    "Five of us made the same sweater, and no two are alike.",
    "5 / c00=0 c03=4 o10=1 +20=1 #01=1 #12=5 #13=5 #14=3 #21=3 #23=5 #31=2 #44=2 / c o +",
  ),
  order(
    10,
    :journeyman,
    "The Evening Courier",
    "A clue fell off at the printer's. Nobody remembers what it said.",
    "5 / r00=3 r40=2 +00=2 +03=3 +20=1 +42=1 +44=1 #11=2 #14=3 #22=1 #30=1 / r c o",
  ),
  order(
    11,
    :journeyman,
    "The Wedding Favor",
    "It was supposed to say that there's only one for me.",
    "5 / c02=3 o01=1 o21=3 +01=1 +32=3 +44=2 #12=2 #14=3 #21=4 #31=7 / o + x",
  ),
  order(
    12,
    :journeyman,
    "The Escape Room",
    "The lock knows one answer. Tuesday's party found another, and is still inside.",
    "5 / r30=3 c04=3 o30=3 +03=3 +12=1 +30=3 +31=3 +41=2 #00=2 #11=5 #34=3 #43=3 / r c #",
  ),
  order(
    13,
    :master,
    "The Sunday Supplement",
    "The letters page has been about nothing else since March.",
    "6 / r20=1 c00=3 c05=3 o20=2 o23=3 o43=4 +02=1 +03=1 +50=2 +51=2 #22=5 #32=6 "
      + "#40=4 #43=8 x12=3 x23=5 / r o +",
  ),
  order(
    14,
    :master,
    "The Lighthouse Log",
    "I set it myself one long winter, and I've been disagreeing with myself ever since.",
    "6 / c05=4 o02=2 o03=1 o10=3 o40=2 +33=5 +50=2 +53=2 #11=5 #15=3 #24=7 #41=5 "
      + "#52=3 x03=2 x04=4 x25=3 x31=3 x35=4 / r c #",
  ),
  order(
    15,
    :master,
    "The Bishop's Window",
    "The glazier won't cut a single pane until we make up our minds.",
    "6 / r00=2 r40=3 o03=3 o14=3 o41=2 +13=3 +50=0 +54=3 #02=2 #10=2 #20=4 #21=4 "
      + "#45=3 x00=1 x04=2 x42=5 x44=3 / r # x",
  ),
  order(
    16,
    :master,
    "The Professor's Exercise",
    "The book says that uniqueness is left to the reader. The reader has written in.",
    "6 / c02=3 o00=2 o02=3 o10=3 o11=2 o23=2 o24=2 o33=0 +02=3 +15=2 +40=3 +50=1 "
      + "#54=1 x00=1 x13=6 x21=4 x31=7 x33=3 / r # x",
  ),
  order(
    17,
    :master,
    "Aunt Agatha's Will",
    "The house goes to whoever finds the answer. Six cousins have moved in.",
    "6 / c05=3 o02=2 o43=3 +52=2 +53=3 #04=4 #10=3 #40=4 #44=7 #54=5 x03=1 x32=7 "
      + "x33=7 x43=3 / r o +",
  ),
  order(
    18,
    :master,
    "The Championship Final",
    "Eight finalists, eight answers, one trophy. Please hurry.",
    "6 / r30=5 c04=1 +01=1 +14=1 +45=2 +52=3 #00=2 #03=1 #20=4 #32=5 #35=3 #40=5 "
      + "#51=5 #53=3 x34=2 x41=6 x50=4 / r c o",
  ),
]

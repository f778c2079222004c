// The puzzles. Each is drawn already solved, and its blocks are then disturbed only by turns and
// slides that the player can undo, so none needs a mirror.
import ./block { Block }
import ./board { Board }
import ./space { Plane, Point, Turn }

pub data Puzzle {
  title: Text,
  advice: Text,
  // The full box as the screen shows it, with a letter for each block. A space separates the slices
  // along z, and a blank line those along w.
  picture: Text,
  // The planes that each block is turned in before it's dealt, in the order of the letters.
  scramble: List<Text>,
}

// The letter that names a block, in a picture and on the screen.
pub fn letter(index: Size) -> Char { Char(u8('A' + index)) }

fn Puzzle.lettered_cells(self) -> List<(Point, Char)> {
  var cells = List<(Point, Char)>()
  for w, band in @picture.split_text("\n\n").list() {
    for y, line in band.lines() {
      for z, row in line.words().list() {
        for x, name in row.char_list() { cells.push((Point { x, y, z, w }, name)) }
      }
    }
  }

  cells
}

// The blocks, each where the picture has it.
pub fn Puzzle.solution(self) -> List<Block> {
  cells = @lettered_cells()
  List.filled_by(@scramble.size, index => {
    Block(cells.filter(((_, name)) => name == letter(index)).map(((cell, _)) => cell))
  })
}

fn scrambled(block: Block, planes: Str) -> Block {
  var turned = block
  for name in planes.words() {
    turned = turned.turned(Turn { plane: Plane.from_name(name) else panic("it isn't a plane") })
  }

  turned.moved(space.origin.minus(turned.corner()))
}

// The empty box, with every block hovering in its first corner.
pub fn Puzzle.deal(self) -> Board {
  (last, _) = @lettered_cells().last() else panic("the picture is empty")
  solution = @solution()
  blocks = List.filled_by(solution.size, index => scrambled(solution[index], @scramble[index]))
  Board(last.plus(Point(1, 1, 1, 1)), blocks)
}

pub const all: List<Puzzle> = [
  Puzzle {
    title: "Two Slices",
    advice: "This box is an ordinary solid one, cut into two slices. Slide with the arrows, "
      + "cross between the slices with a and d, and set each block down with Space.",
    picture: """
      AAB CCB
      ABB CCC
      """,
    scramble: ["", "", ""],
  },
  Puzzle {
    title: "The Fourth Way",
    advice: "Now the slices run down the screen as well, and w and s slide that way. Cells in "
      + "the same spot of neighboring slices touch.",
    picture: """
      AA AB
      CA BB

      CD DD
      CC DB
      """,
    scramble: ["", "", "", ""],
  },
  Puzzle {
    title: "A Quarter Turn",
    advice: "Sliding is no longer enough. Key 1 turns a block within its slices, while 2 and 4 "
      + "tip it across them.",
    picture: """
      AAA BCC
      ABB BBC
      """,
    scramble: ["", "yz", "xy"],
  },
  Puzzle {
    title: "Through the Mirror",
    advice: "In three dimensions these two screws would never fit together. Turn one of them "
      + "over through w, by pressing 3 twice.",
    picture: """
      AA BA
      BB BA
      """,
    scramble: ["", "xw xw"],
  },
  Puzzle {
    title: "Tesseract",
    advice: "Sixteen cells, and every one of them is a corner. All six planes are in play, and "
      + "h gives a hint.",
    picture: """
      AA DA
      CA CB

      DA DB
      CB CB
      """,
    scramble: ["xz xw", "xz xw xw", "xw", "xz xw yw"],
  },
  Puzzle {
    title: "Three Knots",
    advice: "The same box holds fewer blocks, but each one is harder to picture.",
    picture: """
      CC AB
      AA AA

      CB BB
      CA CB
      """,
    scramble: ["xy zw xz", "xz xw", "yz yw xy"],
  },
  Puzzle {
    title: "Left and Right",
    advice: "A and D are mirror images, and this time no turn can make one into the other.",
    picture: """
      EEA DCA
      EEA CCC

      BBB DAA
      DDB DCB
      """,
    scramble: ["xy xy yw", "xz xz yz", "yw yw zw", "xy xw yz", "yz"],
  },
  Puzzle {
    title: "Long Division",
    advice: "Only x is three cells long, so a long block has to lie along it.",
    picture: """
      EDD EAB
      DDB BBB

      ECC EAA
      DCA CCA
      """,
    scramble: ["xy xz xw", "yz yw", "yw zw", "xw xw yz", "yz"],
  },
  Puzzle {
    title: "Six by Six",
    advice: "Six blocks of six cells, with very few ways to fit.",
    picture: """
      BAF BAF
      BEE AAE
      BDE ADE

      CCF BFF
      BCC ACF
      DCE DDD
      """,
    scramble: ["xy", "xz xw xw", "xy xy", "yz zw", "xw zw", "xy xz yw"],
  },
  Puzzle {
    title: "The Crate",
    advice: "Place the awkward blocks first, and leave the last gap in one piece.",
    picture: """
      GFBA HFAA
      GGBC GFAA
      FECC FFCD

      GHBB HHAB
      GEEC HEDB
      EEDC HDDD
      """,
    scramble: ["xz yz", "xz zw yz", "yz yz", "xz yz", "zw", "zw zw zw", "xw zw", "xy yw"],
  },
  Puzzle {
    title: "Double Cube",
    advice: "Each row of slices is a whole cube, and most of the blocks reach into both.",
    picture: """
      DEE DAB AAA
      GGI DDI CAF
      GII HDH HHH

      CCE CAB CBB
      GEE GEB CBF
      GII FDH FFF
      """,
    scramble: [
      "yz xy", "xy xy", "xz", "yw zw xz", "yz", "yz yw", "xy zw xz", "xw yz zw", "zw zw zw",
    ],
  },
  Puzzle {
    title: "Eighty-One",
    advice: "Three cells every way. Just one of them touches no wall.",
    picture: """
      IIJ NHJ NHJ
      LGK KKK NNJ
      LLK LMM NMD

      IGF IGJ IHJ
      GGE IHK AHD
      BLE MMD ADD

      BGF CFF CHF
      BBF BEE CCC
      BAE AAE ACD
      """,
    scramble: [
      "xy zw yz", "xy xy xy", "xy yz xy", "yz yz yw", "xz yw xy", "xy xy yw", "yz xy", "xy yw",
      "yz", "xy yz", "yz yz zw", "xy xy", "yw yw zw", "xw yw",
    ],
  },
]

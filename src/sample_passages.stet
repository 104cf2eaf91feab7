// The sample books, and requests that between them take every route.
import ../share/passage { Departure, Passage }
import ../share/sample_people { SamplePerson }
import ./request { Proposal }

pub table SampleBook | title: Str                | editor: SamplePerson {
  bread              | "The Patient Loaf"        | :edith
  bicycles           | "Roadside Bicycle Repair" | :owen
  shore              | "A Year on the Foreshore" | :edith
}

pub data SampleRequest { author: SamplePerson, book: SampleBook, proposal: Proposal }

pub const sample_requests: List<SampleRequest> = [
  SampleRequest { author: :ivy, book: :shore, proposal: tide_heights },
  SampleRequest { author: :tomas, book: :bicycles, proposal: brake_caption },
  SampleRequest { author: :tomas, book: :bicycles, proposal: puncture_steps },
  SampleRequest { author: :noor, book: :shore, proposal: cockle_warning },
  SampleRequest { author: :noor, book: :bread, proposal: baking_times },
]

// The replacement drops a footnote, for the editor to catch.
const baking_times = Proposal {
  title: "Table 4, Baking times",
  page: "62",
  reason: "Four columns run off the edge of a phone, and the times are the part that gets cut.",
  departure: Departure {
    original: Passage {
      kind: :table,
      text: """
        Loaf | Weight | Oven | Time
        White tin | 800 g | 220 °C | 35 minutes
        Country round | 900 g | 240 °C | 45 minutes
        Dark rye* | 1 kg | 200 °C | 70 minutes
        * Leave for a full day before slicing.
        """,
    },
    replacement: Passage {
      kind: :list,
      text: """
        White tin • 800 g at 220 °C • 35 minutes
        Country round • 900 g at 240 °C • 45 minutes
        Dark rye • 1 kg at 200 °C • 70 minutes
        """,
    },
  },
}

// The replacement also has a dangerous slip, of "after" for "before".
const cockle_warning = Proposal {
  title: "Before you gather cockles",
  page: "118–119",
  reason: "The box floats across a spread, and an ebook has no facing page to point to.",
  departure: Departure {
    original: Passage {
      kind: :sidebar,
      text: """
        Before you gather
        The flood crosses these sands faster than you can walk. Check the tide table opposite, and turn for home an hour before low water.
        Never gather after heavy rain, or within sight of an outfall.
        """,
    },
    replacement: Passage {
      kind: :paragraph,
      text: """
        Before you gather
        The flood crosses these sands faster than you can walk. Check the tide table at the end of this chapter, and turn for home an hour after low water.
        Never gather after heavy rain, or within sight of an outfall.
        """,
    },
  },
}

const puncture_steps = Proposal {
  title: "Patching a tube",
  page: "27",
  reason: "The steps are set in a grid, which a screen reader takes for a table of data.",
  departure: Departure {
    original: Passage {
      kind: :table,
      text: """
        Find the hole. | Roughen the rubber.
        Spread the glue and wait. | Press the patch on.
        """,
    },
    replacement: Passage {
      kind: :numbered_list,
      text: """
        Find the hole.
        Roughen the rubber.
        Spread the glue and wait.
        Press the patch on.
        """,
    },
  },
}

const brake_caption = Proposal {
  title: "Caption to the brake blocks",
  page: "74",
  reason: "The two photographs stack on a narrow screen, so left and right no longer apply.",
  departure: Departure {
    original: Passage {
      kind: :caption,
      text: "A new block (left) beside one worn past its line (right).",
    },
    replacement: Passage { kind: :caption, text: "A new block, and then one worn past its line." },
  },
}

const tide_heights = Proposal {
  title: "Spring and neap ranges",
  page: "xii",
  reason: "One long line becomes two short ones.",
  departure: Departure {
    original: Passage { kind: :sidebar, text: "Springs 8.4 m • Neaps 4.5 m" },
    replacement: Passage { kind: :sidebar, text: "Springs 8.4 m\nNeaps 4.5 m" },
  },
}

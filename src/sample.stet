// A finished drill that an editor can load, to use or to learn from. Every place in it is invented.
import time
import ./drill { Details }
import ./script {
  Alternatives, Body, Bulletin, Content, Fact, Given, Label, Script, Source, Statement, Value, Wire,
}

pub fn details() -> Details {
  Details {
    title: "Morning quake off Port Averil",
    briefing: "It's 06:40, and you're alone on the desk when the building sways. The breakfast show will come to you for a summary after every bulletin.",
    feedback: :at_the_end,
  }
}

pub fn written() -> Script { Script { facts: facts(), bulletins: bulletins() } }

fn facts() -> List<Fact> {
  [
    Fact { id: "magnitude", label: Label { name: "Magnitude" } },
    Fact { id: "depth", label: Label { name: "Depth", unit: "km" } },
    Fact { id: "district", label: Label { name: "Worst-hit district" } },
    Fact { id: "injured", label: Label { name: "People injured" } },
    Fact { id: "bridge", label: Label { name: "Collapsed bridge" } },
    Fact { id: "tsunami", label: Label { name: "Tsunami advisory" } },
  ]
}

fn bulletins() -> List<Bulletin> {
  [
    bulletin(
      "06:42",
      "National Seismic Survey",
      "An earthquake struck off Port Averil at 06:39. The automatic reading is magnitude 5.8, at a depth of 10 km. A seismologist has yet to review these figures.",
      [
        gives("magnitude", "5.8"),
        gives("depth", "10", alternatives: "10 kilometres; 10 kilometers"),
      ],
    ),
    bulletin(
      "06:51",
      "Civil Protection Office",
      "A tsunami advisory is in effect for Averil Bay. Stay off beaches and piers. Going by emergency calls, the worst-hit district is Saltmarket.",
      [
        gives("district", "Saltmarket"),
        gives("tsunami", "In effect", alternatives: "issued; in force; active; yes"),
      ],
    ),
    bulletin(
      "07:04",
      "Averil News Agency",
      "Police say 12 people are injured, and that Tern Bridge has collapsed. Trains are being held while tracks are checked after the quake, which the Survey now puts at 6.1. Schools will stay shut today.",
      [gives("magnitude", "6.1"), gives("injured", "12"), gives("bridge", "Tern Bridge")],
    ),
    bulletin(
      "07:19",
      "Port Averil Fire Service",
      "Crews have now reached every district. Saltmarket has broken glass and fallen tiles. Ropewalk, where the phones were down, is the worst hit. Anyone who smells gas should go outside before calling.",
      [gives("district", "Ropewalk")],
    ),
    bulletin(
      "07:33",
      "Port Averil Police",
      "Please keep the coast road clear for ambulances. Hospitals have compared their lists, and count nine people injured. Our statement about Tern Bridge rested on one call, and should not be used.",
      [gives("injured", "9"), Statement { fact_id: "bridge", given: none }],
    ),
    bulletin(
      "07:48",
      "National Seismic Survey",
      "Aftershocks are likely for several days, and the largest so far measured 4.4. The main shock, of magnitude 6.1 at a depth of 18 km, barely moved the tide gauges. The tsunami advisory is lifted.",
      [
        gives("magnitude", "6.1"),
        gives("depth", "18", alternatives: "18 kilometres; 18 kilometers"),
        gives("tsunami", "Lifted", alternatives: "cancelled; canceled; ended; over; none"),
      ],
    ),
    bulletin(
      "08:00",
      "Mayor's Office",
      "The mayor thanks the emergency services, and will speak at City Hall at noon. Rest centers are open at the ferry terminal and the central library.",
      [],
    ),
  ]
}

fn bulletin(clock: Str, source: Source, body: Body, statements: [Statement]) -> Bulletin {
  wire = Wire { source, time: time.TimeOfDay.parse(clock), body }
  Bulletin { id: clock, content: Content { wire, statements } }
}

fn gives(fact_id: Str, value: Value, alternatives: Alternatives = "") -> Statement {
  Statement { fact_id, given: Given { value, alternatives } }
}

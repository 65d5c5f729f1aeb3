// What the line under the picture says.
import ./event { Event }
import ./insect { Species }

pub const opening =
  "Point just past a twig on the far tree, and click or tap to cast your first thread."

pub const morning = "A new day, and the swarms have moved. Mend the web, or reach out to them."

pub const cut_off = "The faint silk is cut off from her perch. Land a thread on it to win it back."

pub const dusk_is_due = "Dusk will fall when this thread is down."

pub fn counted(count: Size, species: Species) -> Text {
  match species {
    :moth => count.with_noun("moth", "moths")
    :luna => count.with_noun("luna moth", "luna moths")
    :beetle => count.with_noun("beetle", "beetles")
  }
}

pub fn about(happening: Event) -> Text? {
  match happening {
    :stuck(_, true) =>
      "Stuck fast. Pick any ring to cast from, and fill the dotted circles with silk before dusk."
    :stuck(_, false) => "Stuck to the silk. That junction is a place to cast from."
    :missed(lengths, _) => "Missed. The wind took {lengths.with_noun("length", "lengths")} of silk."
    :torn(_, []) => "A strand snapped."
    :torn(_, _) => "The web tore, and a piece of it fell."
    :caught(:luna) => "A luna moth is in the web!"
    :caught(:beetle) => "A beetle! Will the silk hold?"
    :broke_free => "The beetle snapped a strand and got away."
    :eaten(:beetle, _) => "The silk held, and the beetle is supper."
    :dusk_fell => "The light is going, and here they come."
    :night_fell => "The clearing is quiet again."
    :caught(:moth) | :eaten(_, _) => none
  }
}

// What the line under the picture says.
import ./event { Event }

pub const opening =
  "Point just past a twig on the far tree, and click or tap to cast your first thread."

pub fn about(happening: Event) -> Text? {
  match happening {
    :stuck(_, true) => "Stuck to the tree. Cast again, or pick any ring to walk there."
    :stuck(_, false) => "Stuck to the silk. That junction is a place to cast from."
    :missed(lengths, _) => "Missed. The wind took {lengths.with_noun("length", "lengths")} of silk."
    :torn(_, []) => "A strand snapped."
    :torn(_, _) => "The web tore, and a piece of it fell."
    :caught(:luna) => "A luna moth is in the web!"
    :caught(:beetle) => "A beetle! Will the silk hold?"
    :broke_free => "The beetle snapped a strand and got away."
    :eaten(:beetle, _) => "The silk held, and the beetle is supper."
    :dusk_fell => "The light is going, and here they come."
    :night_fell => "The clearing is quiet again."
    :caught(:moth) | :eaten(_, _) => none
  }
}

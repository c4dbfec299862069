// A scene is a named group, in order. It holds sources, not cables, and reserves nothing.
import ./routing { Group }
import ./switcher { Switcher }

pub const max_scenes = 256

pub type Scene = Frozen<Group>

// What a SAVE asks for one destination.
pub type Choice = given(source: Text?) | as_now

// By destination. If it's empty, it stands for every destination, as it is now.
pub type Choices = Map<Text, Choice>

// Turns what a SAVE asks for into a scene. The scene needn't fit.
pub fn capture(switcher: Switcher, choices: Choices) -> Scene {
  var members = Group()
  if choices.is_empty() {
    for screen, _ in switcher.plant.destinations { members[screen] = source_on(switcher, screen) }
  }

  for screen, choice in choices {
    members[screen] = match choice {
      :given(source) => source
      :as_now => source_on(switcher, screen)
    }
  }

  routing.check_names(switcher.plant, members)
  Frozen.of(members)
}

fn source_on(switcher: Switcher, screen: Str) -> Text? {
  switcher.matrix.crosspoints.get(screen)?.source
}

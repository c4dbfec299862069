// Why a request that's well worded is refused. protocol.stet gives each reason its ERR line.

pub type Refusal =
  // A name in a group or a scene
  | unknown_destination(Text)
  | unknown_source(Text)
  // The paths of a group
  | no_path(destination: Text)     // not even if every link were free
  | busy(destination: Text)        // unnamed screens hold links that it needs
  | overbooked(links: List<Text>)  // the members can't all fit, since these links are too few
  | too_complex                    // the search gave up, so a way may or may not exist
  // Scenes
  | unknown_scene(Text)
  | too_many_scenes
  // Taking links out of service
  | unknown_link(Text)
  | in_use(link: Text)
  // The data folder
  | not_saved

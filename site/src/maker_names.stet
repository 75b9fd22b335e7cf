// Gives a screen the names, by id, that tell two makers apart. They have addresses in them, so only
// a coordinator gets any.
import ../../src/people

pub view MakerNames(is_coordinator: Bool, content: view(Map<Text, Text>)) {
  if is_coordinator {
    <ForCoordinator content={content}/>
  } else {
    content(Map())
  }
}

view ForCoordinator(content: view(Map<Text, Text>)) {
  live makers = Server.people.makers()

  if @makers is some(makers) { content(Map.of(makers, maker => (maker.id, maker.name))) }
}

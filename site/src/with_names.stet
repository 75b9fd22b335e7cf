// Gives a screen the `Names` to show people by, as share/names.stet describes. They have addresses
// in them, so only a coordinator's are fetched.
import ../../share/names { Among, Names }
import ../../src/namesakes

pub view WithNames(among: Among, is_coordinator: Bool, content: view(Names)) {
  if is_coordinator {
    <ForCoordinator among={among} content={content}/>
  } else {
    content(Names {})
  }
}

view ForCoordinator(among: Among, content: view(Names)) {
  live names = Server.namesakes.names(among)

  if @names is some(names) { content(names) }
}

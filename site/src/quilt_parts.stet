// The pieces that show a quilt on more than one screen.
import ../../share/description { Description }
import ../../src/board { BoardQuilt }
import ../../src/state { Availability }
import ./sketch { Sketch }

pub view Picture(quilt: BoardQuilt) {
  <div class="wall">
    if quilt.photo_version is some(version) {
      <img
        src="/photos/{quilt.id}?version={version}"
        alt="A photo of {quilt.description.title}"
        loading="lazy"
      />
    } else {
      <Sketch quilt={quilt.description}/>
    }
  </div>
}

pub view AvailabilityBadge(availability: Availability) {
  match availability {
    :for_sale => {}
    :waiting => <span class="badge warning">"Waiting"</span>
    :taken_down => <span class="badge warning">"Taken down"</span>
    :sold => <span class="badge">"Sold"</span>
  }
}

pub fn pattern_and_size(quilt: Description) -> Text {
  "{quilt.pattern.label} · {quilt.width} × {quilt.length} in"
}

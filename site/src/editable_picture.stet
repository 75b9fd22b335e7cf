// How a coordinator gives a quilt a photo.
import browser
import calls
import icons { Icon }
import uploads
import widgets/dialog
import ../../src/board { BoardQuilt }
import ../../src/photos
import ./quilt_parts { Picture }

const longest_side = 1_600

pub view EditablePicture(quilt: BoardQuilt) {
  <uploads.DropZone class="stack" on.files={for file in value { upload(file, quilt.id) }}>
    <Picture quilt={quilt}/>
    <PhotoButtons quilt={quilt}/>
  </uploads.DropZone>
}

view PhotoButtons(quilt: BoardQuilt) {
  <div class="row">
    <uploads.FileButton
      accept="image/*"
      multiple={false}
      on.files={for file in value { upload(file, quilt.id) }}
    >
      <Icon name={icons.camera}/>
      if quilt.photo_version is none { "Add a photo" } else { "Replace the photo" }
    </uploads.FileButton>
    if quilt.photo_version is not none {
      <button
        class="ghost"
        on.click={
          if await dialog.confirm("Remove this photo?", accept: "Remove it", is_destructive: true) {
            await Server.photos.remove(quilt.id)
          }
        }
      >
        "Remove the photo"
      </button>
    }
  </div>
  <uploads.UploadList group={quilt.id}/>
}

action upload(file: File, quilt_id: Text) {
  queue if running

  _ = await uploads.send(
    file,
    () => await Server.photos.set(quilt_id, await redrawn(file)),
    group: quilt_id,
  )
}

// A phone's photo is too large for the board, and may say where its maker lives. Drawing it afresh
// shrinks it and leaves that behind.
fn redrawn(file: File) -> File {
  bitmap = await window.create_image_bitmap(file) catch _ {
    fail calls.invalid("That file can't be read as a picture. Try a JPEG or a PNG.")
  }

  longest = max(longest_side, max(bitmap.width, bitmap.height))
  (width, height) = (
    (bitmap.width * longest_side).ceil_div(longest),
    (bitmap.height * longest_side).ceil_div(longest),
  )
  canvas = OffscreenCanvas(width, height)
  pen = canvas.get_context("2d") else panic("a new canvas has a 2D context")
  pen.fill_style = "white"  // A JPEG would show a clear background as black.
  pen.fill_rect(0, 0, F64(width), F64(height))
  pen.draw_image(bitmap, 0, 0, F64(width), F64(height))
  jpeg = await canvas.convert_to_blob(type: "image/jpeg", quality: 0.85) catch _ {
    fail calls.invalid("This browser couldn't shrink that photo. Try a smaller one.")
  }

  File([jpeg], "quilt.jpg", type: "image/jpeg")
}

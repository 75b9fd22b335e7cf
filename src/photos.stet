// A quilt's photo, which a coordinator sets and anyone may see.
import calls
import error
import server/backend { After, Request, Staff, Tx }
import server/backend_uploads { SavedFile }
import server/http
import ./access
import ./state { Photo, Quilt, State, database }

data NewPhoto { quilt_id: Text, photo: calls.Upload<5_000_000> }

NewPhoto is backend_uploads.Change {
  fn save(self, _: Staff, edit db: State, edit tx: Tx, file: SavedFile) {
    if not file.is_picture() { fail calls.invalid("That file isn't a picture.") }
    quilt = access.quilt(db, @quilt_id)
    db.quilts.put(@quilt_id, Quilt { ..quilt, photo: Photo { version: tx.new_id(), file } })
  }
}

export mutation set(
  _: Staff,
  quilt_id: Text,
  photo: calls.Upload<5_000_000>,
) -> After<NewPhoto, ()> {
  After(NewPhoto { quilt_id, photo })
}

export mutation remove(_: Staff, edit db: State, quilt_id: Text) {
  db.quilts.put(quilt_id, Quilt { ..access.quilt(db, quilt_id), photo: none })
}

pub fn send(_: http.Anyone, edit out: http.Stream, request: Request, id: Str) {
  photo = database.read(request, db => db.quilts.get(id)?.photo) else fail error.not_found()
  backend_uploads.send_unchecked(request, database.upload_folder(), photo.file, edit out)
}

// The board, which anyone may look at without signing in.
import server/backend { User }
import ../share/description { Description }
import ../share/money { Price }
import ./access
import ./state { Availability, Quilt, State }

pub data BoardQuilt {
  key id: Text,
  description: Description,
  price: Price,
  availability: Availability,
  photo_version: Text?,
}

pub fn BoardQuilt.new(id: Str, quilt: Quilt) -> BoardQuilt {
  BoardQuilt {
    id,
    description: quilt.description,
    price: quilt.price,
    availability: quilt.availability,
    photo_version: quilt.photo?.version,
  }
}

// The newest quilts come first.
export query list(user: User?, db: State) -> List<BoardQuilt> by anyone {
  var quilts = List<BoardQuilt>()
  for row in db.quilts.all().reversed() {
    if access.is_on_board(user, row.value()) { quilts.push(BoardQuilt(row.key(), row.value())) }
  }

  quilts
}

export query one(_user: User?, db: State, id: Text) -> BoardQuilt by anyone {
  BoardQuilt(id, access.quilt(db, id))
}

// The board, which anyone may look at without signing in.
import server/backend { User }
import ../share/description { Description }
import ../share/money { Price }
import ./state { Availability, Quilt, State }

pub data BoardQuilt {
  key id: Text,
  description: Description,
  price: Price,
  availability: Availability,
}

pub fn BoardQuilt.new(id: Str, quilt: Quilt) -> BoardQuilt {
  BoardQuilt {
    id,
    description: quilt.description,
    price: quilt.price,
    availability: quilt.availability,
  }
}

// The newest quilts come first.
export query list(_user: User?, db: State) -> List<BoardQuilt> by anyone {
  db.quilts.all().reversed().map(row => BoardQuilt(row.key(), row.value()))
}

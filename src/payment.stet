// A payment, as it's saved. The app only records it, and moves no money.
import server/private_rows { Private }
import server/store
import ../share/money { Price, Usd }
import ./offer { Note }

// Which coordinator did something and when, with her note or her reason.
pub data Entry { by: Text, at: Moment, words: Note }

// A sale goes by its offer's id.
pub type Transfer = | from_buyer(offer_id: Text, amount: Price)

pub data Payment { transfer: Transfer, recorded: Entry }

pub fn Payment.amount(self) -> Usd {
  match @transfer {
    :from_buyer(_, amount) => amount
  }
}

pub data PaymentIndexes { sale: store.Index<Text> }

pub PaymentIndexes is store.Indexes<Text, Private<Payment>> {
  fn add_keys(edit self, _id: Text, stored: Private<Payment>) {
    payment = stored.read_for_index(@sale)
    match payment.transfer {
      :from_buyer(offer_id, _) => @sale.add(offer_id)
    }
  }
}

// A payment, as it's saved. The app only records it, and moves no money.
import server/backend { Tx }
import server/private_rows { Private }
import server/store
import ../share/money { Price, Usd }
import ./offer { Note }

pub type Reason = Text
  where not it.is_blank() and it.char_count() <= 500, "Give a reason, of up to 500 characters."

// Which coordinator did something and when, with her note or her reason.
pub data Entry { by: Text, at: Moment, words: Note }

pub fn Entry.new(tx: Tx, words: Note) -> Entry { Entry { by: tx.user_id, at: tx.now, words } }

// A sale goes by its offer's id. A payment to a maker has her final share of each sale that it's
// for.
pub type Transfer =
  | from_buyer(offer_id: Text, amount: Price)
  | to_maker(maker_id: Text, by_sale: Map<Text, Price>)

pub data Payment { transfer: Transfer, recorded: Entry, voided: Entry? = none }

pub fn Payment.amount(self) -> Usd {
  match @transfer {
    :from_buyer(_, amount) => amount
    :to_maker(_, by_sale) => by_sale.values().sum(amount => amount)
  }
}

// `paid_out` has each sale that a maker has been paid for, and `line` has it with her id. Those
// two leave out void payments.
pub data PaymentIndexes {
  sale: store.Index<Text>,
  paid_out: store.Index<Text>,
  line: store.Index<(Text, Text)>,
}

pub PaymentIndexes is store.Indexes<Text, Private<Payment>> {
  fn add_keys(edit self, _id: Text, stored: Private<Payment>) {
    payment = stored.read_for_index(@sale)
    match payment.transfer {
      :from_buyer(offer_id, _) => @sale.add(offer_id)
      :to_maker(maker_id, by_sale) => {
        for offer_id, _ in by_sale {
          @sale.add(offer_id)
          if payment.voided is not none { continue }
          @paid_out.add(offer_id)
          @line.add((offer_id, maker_id))
        }
      }
    }
  }
}

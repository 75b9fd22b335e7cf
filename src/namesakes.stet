// Gives a coordinator the names that tell people apart, as share/names.stet describes. They may
// have email addresses in them, which is why both functions take `Staff`.
import server/backend { Staff }
import server/members { Members }
import ../share/names { Among, Contact, Names, told_apart }
import ./account
import ./roles
import ./state { State, database }

export query names(staff: Staff, among: Among) -> Names {
  names_in(staff, database.state(), database.members(), among)
}

// The same, for a mutation, which has its own `db` and `tx.members`.
pub fn names_in(_: Staff, db: State, accounts: Members, among: Among) -> Names {
  compared = accounts.list().items.filter(member => {
    among is :everyone or roles.with_rank(member.role) is not :buyer
  })

  told_apart(compared.map(member => Contact {
    id: member.id,
    name: account.name_of(db, member.id),
    email: member.name,
  }))
}

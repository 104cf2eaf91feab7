// Lets a manager fill a new server with sample people, books and requests. The rules make no
// exception for these, so each request is submitted by a job that acts for its author, and none
// comes with a signature.
import calls
import json { Json }
import server/backend { After, Password, Staff, Tx }
import server/jobs
import server/members
import server/saved_state { Operator }
import ../share/sample_people { SamplePerson }
import ./requests
import ./sample_passages { SampleBook, sample_requests }
import ./state { Book, database, State }

// Hashing the password needs a port, so Loading's `save` is the transaction.
export mutation load(_manager: Staff, password: Password) -> After<Loading, ()> {
  After(Loading { password: backend.hash_password(password, database) })
}

data Loading { password: members.PasswordHash }

Loading is backend.Change {
  fn save(self, manager: Staff, edit db: State, edit tx: Tx) {
    if db.books.size() > 0 {
      fail calls.invalid("The samples can only be loaded before there are any books.")
    }

    var person_ids = List<Text>(), book_ids = List<Text>()
    for person in SamplePerson.all {
      member = members.add_account(edit tx, person.email(), @password, database)
      members.set_role(edit tx, member.id, person.role.rank, members.as_staff(manager), database)
      db.names.put(member.id, person.full_name)
      person_ids.push(member.id)
    }

    for book in SampleBook.all {
      id = tx.new_id()
      db.books.insert(id, Book { title: book.title, editor_id: person_ids[Int(book.editor)] })
      book_ids.push(id)
    }

    for index, sample in sample_requests {
      submission = Submission {
        index,
        author_id: person_ids[Int(sample.author)],
        book_id: book_ids[Int(sample.book)],
      }

      Submissions {}.add(edit tx, "samples", submission)
    }
  }
}

data Submission { index: Int, author_id: Text, book_id: Text }

Submission is Json { is_saved = true }

data Submissions {}

Submissions is jobs.Queue {
  name = "sample_requests"
  Value = Submission
}

pub fn add_job(edit router: backend.Router) {
  database.background(edit router, operator => {
    Submissions {}.run(
      database,
      :one_peer,
      _ => true,
      (db, tx, submission, _) => submit(edit db, edit tx, operator, submission),
    )
  })
}

fn submit(edit db: State, edit tx: Tx, operator: Operator, submission: Submission) {
  tx.act_for(operator, submission.author_id)
  proposal = sample_requests[submission.index].proposal
  _ = requests.submit(edit db, edit tx, submission.book_id, proposal) catch _ {
    panic("a sample's book is added with its job")
  }
}

// A small publishing house for the scenes. Fay is a freelance converter, Ed edits the one book, Ada
// reviews accessibility, and the manager is the first account, whose name is Admin.
import calls { Edit, Seen }
import server/scenarios { TestClient }
import ../share/fixtures { fewer_words, passage_of }
import ../share/passage { Kind, Passage, PassageText }
import ../share/route { Desk }
import ../share/status { Standing }
import ./account { signed_in }
import ./books { BookDetails }
import ./people { invited }
import ./proposals { proposing, replacing }
import ./requests
import ./sheets { Sheet, Slip }
import ./signing

pub data House {
  fay: TestClient,
  ed: TestClient,
  ada: TestClient,
  manager: TestClient,
  ed_id: Text,
  book_id: Text,
}

pub fn open_house() -> House {
  (manager, (ed, ed_id)) = (signed_in("admin"), invited("Ed", :editor))
  book_id = manager.send(Server.books.add(BookDetails { title: "Bread", editor_id: ed_id }))
  House {
    fay: invited("Fay").0,
    ed,
    ada: invited("Ada", :accessibility).0,
    manager,
    ed_id,
    book_id,
  }
}

// Has Fay ask to rework a table. By default she changes both its words and its kind.
pub fn House.submit(self, kind: Kind = :list, text: PassageText = fewer_words) -> Text {
  @fay.send(Server.requests.submit(@book_id, proposing(kind, text)))
}

pub fn House.submit_both(self, original: Passage, replacement: Passage) -> Text {
  @fay.send(Server.requests.submit(@book_id, replacing(original, replacement)))
}

pub fn House.submit_table(self, printed: Str, reworked: Str, to: Kind = :table) -> Text {
  @submit_both(passage_of(:table, printed), passage_of(to, reworked))
}

pub fn House.sheet(self, id: Str) -> Sheet { @manager.send(Server.sheets.get(id)) }

pub fn House.standings(self, id: Str) -> List<Standing> {
  @sheet(id).stops.map(stop => stop.slip.standing)
}

// What a screen that was opened just now would send with a decision.
pub fn House.slip(self, id: Str, desk: Desk) -> Seen<Slip> {
  Seen.of(@sheet(id).stops[Int(desk)].slip)
}

// Has each desk's usual signer approve.
pub fn House.approve(self, id: Str, desks: [Desk]) {
  for desk in desks {
    signer = match desk {
      :editor => @ed
      :accessibility => @ada
      :production => @manager
    }

    signer.send(Server.signing.approve(@slip(id, desk)))
  }
}

pub fn House.revise(self, id: Str, kind: Kind, text: PassageText) {
  _ = @fay.send(Server.requests.revise(id, Edit.of(@sheet(id).proposal, proposing(kind, text))))
}

pub fn House.revise_both(self, id: Str, original: Passage, replacement: Passage) {
  change = Edit.of(@sheet(id).proposal, replacing(original, replacement))
  _ = @fay.send(Server.requests.revise(id, change))
}

pub fn House.revise_table(self, id: Str, printed: Str, reworked: Str, to: Kind = :table) {
  @revise_both(id, passage_of(:table, printed), passage_of(to, reworked))
}

import test_tabs { css }
import server/scenarios { TestClient, anonymous, as_user, becomes_true }
import ./account { signed_in }
import ./main { play }
import ./queue

with scenarios

pub fn as_sample(person: SamplePerson) -> TestClient {
  signing_in = Server.account.sign_in(person.email(), "a-password")
  as_user(person.name).with_login(anonymous().post_call(signing_in))
}

test "a manager loads the samples once, and each sample person has their own work" with test_tabs {
  play(() => {
    manager = signed_in("admin")
    tab = manager.open_tab("/")
    tab.click("Try it with samples")
    tab.type("A password for all of them", "a-password")
    tab.click("Load the samples")
    expect becomes_true(20s, () => tab.count(css(".row-link")) == 5)
    expect tab.is_visible("Your turn 1") and not tab.is_visible("Try it with samples")
    expect manager.send(Server.samples.load("a-password")) fails e
      and e.message.contains("before there are any books")

    // Each pair is how many open requests they can see, and how many are waiting for them.
    counts = SamplePerson.all.map(person => as_sample(person).send(Server.queue.list(:open)).counts)
    expect counts.map(it => (it[0], it[1])) == [(2, 0), (2, 0), (5, 0), (5, 2), (5, 1), (5, 3)]
  })
}

// What becomes of an invitation when its sender stops being a landlord, or its guest is barred.
import tasks
import test_tabs { css }
import server/scenarios { becomes_true, kill, start, TestClient }
import ./account
import ./helpers {
  id_of, invite, joined, landlord_called, link_works, names_on_board, open_season, person_listed,
  refusal, regular, signed_in, try_renaming,
}
import ./main { play }
import ./moves
import ./people
import ./roles { Role }
import ./seasons

with scenarios

fn listed(landlord: TestClient) -> List<Text> {
  landlord.send(Server.people.list()).map(person => person.name).sorted()
}

test "barring a landlord withdraws their unused invitations for good" with test_tabs {
  play(() => {
    (lee, mo) = (open_season(), landlord_called("Mo"))
    mo_id = id_of(mo)
    (max, nia) = (invite(mo, "Max", :landlord), invite(mo, "Nia", :regular))
    expect link_works(invite(mo, "Gus", :regular))
    flo = invite(lee, "Flo", :regular)

    (office, board) = (lee.open_tab("/people"), signed_in("gus").open_tab("/"))
    expect office.is_visible("More for Max") and board.count(css(".rung")) == 6
    office.click("More for Mo")
    office.click("Bar")
    expect not link_works(max) and not link_works(nia) and link_works(flo)
    expect office.texts(css("li small"))
      == ["flo@example.com", "gus@example.com", "landlord@example.com", "mo@example.com"]
    expect becomes_true(2s, () => board.texts(css(".rung .name")) == ["Flo", "Gus", "Landlord"])
    expect signed_in("gus").send(Server.account.me()).role is :regular

    lee.send(Server.people.set_disabled(mo_id, false))
    expect not link_works(max) and listed(lee) == ["Flo", "Gus", "Landlord", "Mo"]

    // Their names and addresses are free.
    for name in ["Max", "Nia"] {
      expect joined(name).send(Server.account.me()).role is :newcomer
    }
  })
}

test "demoting a landlord withdraws the invitations that they sent last, after a restart too" {
  play(() => {
    (lee, mo) = (signed_in("landlord"), landlord_called("Mo"))
    (max, first_nia) = (invite(mo, "Max", :landlord), invite(mo, "Nia", :regular))
    nia = invite(lee, "Nia", :regular)
    kill()
    start([])
    lee.send(Server.people.set_role(id_of(mo), :regular))
    expect not link_works(max) and not link_works(first_nia) and link_works(nia)
    expect names_on_board(lee) == ["Landlord", "Mo", "Nia"]
  })
}

test "a challenge to someone whose invitation goes stays open until it's withdrawn" with test_tabs {
  play(() => {
    (lee, mo, ann) = (open_season(), landlord_called("Mo"), regular("Ann"))
    nia = invite(mo, "Nia", :regular)
    game_id = ann.send(Server.moves.challenge(person_listed(lee, "Nia").id, :home))
    lee.send(Server.people.set_disabled(id_of(mo), true))
    tab = ann.open_tab("/games/{game_id}")
    expect not link_works(nia) and tab.is_visible("Ann v Someone who left")
    expect refusal(lee, Server.seasons.end(1))
      == "A game is still open. Confirm it or call it off first."

    tab.click("Withdraw the challenge")
    tab.visit("/")
    expect tab.is_visible("You start on 101.") and refusal(lee, Server.seasons.end(1)) == ""
  })
}

test "an invitation is still its sender's once another landlord has changed its name and role" {
  play(() => {
    (lee, mo) = (signed_in("landlord"), landlord_called("Mo"))
    max = invite(mo, "Max", :regular)
    max_id = person_listed(lee, "Max").id
    expect try_renaming(lee, max_id, "Max", "Maxine") == ""
    lee.send(Server.people.set_role(max_id, :landlord))
    expect listed(lee) == ["Landlord", "Maxine", "Mo"]
    lee.send(Server.people.set_role(id_of(mo), :newcomer))
    expect listed(lee) == ["Landlord", "Mo"] and not link_works(max)
  })
}

test "barring someone who's invited ends their link for good, and they can be invited again" {
  play(() => {
    lee = signed_in("landlord")
    flo = invite(lee, "Flo", :regular)
    for is_barred in [true, false] {
      lee.send(Server.people.set_disabled(person_listed(lee, "Flo").id, is_barred))
    }

    expect not link_works(flo) and person_listed(lee, "Flo").is_invited
    expect link_works(invite(lee, "Flo", :regular))
  })
}

test "an invitation that's sent as its sender is barred or demoted doesn't outlive that" {
  set_time_limit(2m)
  play(() => {
    (lee, mo) = (signed_in("landlord"), landlord_called("Mo"))
    ousting =
      each(Server.people.set_disabled(id_of(mo), true), Server.people.set_role(id_of(mo), :regular))
    inviting = Server.people.invite("Max", "max@example.com", :landlord)
    (_, told) =
      simulate(only: [], () => tasks.all(() => refusal(mo, inviting), () => refusal(lee, ousting)))
    expect told == "" and listed(lee) == ["Landlord", "Mo"]
  })
}

test "if a link is followed as its sender is barred, the account stays just if the link worked" {
  set_time_limit(2m)
  play(() => {
    (lee, mo) = (signed_in("landlord"), landlord_called("Mo"))
    (max, barring) = (invite(mo, "Max", :regular), Server.people.set_disabled(id_of(mo), true))
    (is_in, told) =
      simulate(only: [], () => tasks.all(() => link_works(max), () => refusal(lee, barring)))
    expect told == "" and listed(lee).has("Max") == is_in
  })
}

// ## Against a model

// Mo and Pat begin as landlords. Max and Nia begin with no account.
type Who = mo | pat | max | nia
type Guest = Who where it is :max | :nia

// The first landlord makes every change that doesn't name a sender.
type Step =
  | send(sender: Who, guest: Guest, role: Role)
  | send_as_first(Guest, Role)
  | accept(Guest)
  | withdraw(Guest)
  | set_role(Who, Role)
  | set_barred(Who, Bool)
  | restart

type Steps = List<Step> where it.size <= 10

// `sender` is none for the first landlord.
data Link { code: Text, sender: Who? }
data Account { role: Role, is_barred: Bool = false, link: Link? = none }

// `dead_codes` are from the links that should no longer work.
data Model { accounts: Map<Who, Account> = Map(), dead_codes: List<Text> = [] }

fn Model.is_landlord(self, who: Who) -> Bool {
  @accounts.get(who) is some(account)
    and account.role is :landlord
    and not account.is_barred
    and account.link is none
}

fn Model.forget(edit self, who: Who) {
  if @accounts.swap_remove(who)?.link is some(link) { @dead_codes.push(link.code) }
}

fn Model.send(edit self, sender: Who?, guest: Who, role: Role) {
  if sender is some(who) and not @is_landlord(who) { return }
  if @accounts.get(guest) is some(account) and (account.link is none or account.is_barred) {
    return
  }

  code = invite(signed_in(sender?.name else "landlord"), guest.name, role)
  @forget(guest)
  @accounts[guest] = Account { role, link: Link { code, sender } }
}

fn Model.take_step(edit self, lee: TestClient, step: Step) {
  match step {
    :send(sender, guest, role) => @send(sender, guest, role)
    :send_as_first(guest, role) => @send(none, guest, role)
    :accept(guest) => {
      edit account = @accounts.get(guest) else return
      if account.link is some(sent) and @dead_codes.has(sent.code) { return }
      if account.link.take() is some(link) { expect link_works(link.code) }
    }
    :withdraw(guest) => {
      if @accounts.get(guest)?.link is none { return }
      lee.send(Server.people.withdraw(person_listed(lee, guest.name).id))
      @forget(guest)
    }
    :set_role(who, role) => {
      edit account = @accounts.get(who) else return
      lee.send(Server.people.set_role(person_listed(lee, who.name).id, role))
      account.role = role
    }
    :set_barred(who, is_barred) => {
      edit account = @accounts.get(who) else return
      lee.send(Server.people.set_disabled(person_listed(lee, who.name).id, is_barred))
      account.is_barred = is_barred

      // Barring someone who's invited ends their own link, though they stay invited.
      if is_barred and account.link is some(link) { @dead_codes.push(link.code) }
    }
    :restart => {
      kill()
      start([])
    }
  }

  for who in Who.all {
    if @accounts.get(who)?.link?.sender is some(sender) and not @is_landlord(sender) {
      @forget(who)
    }
  }
}

test "a link works just while whoever sent it last has stayed a landlord" (steps: Steps) {
  set_time_limit(5m)
  play(() => {
    lee = signed_in("landlord")
    var model = Model {}
    for who in [Who.mo, Who.pat] {
      _ = landlord_called(who.name)
      model.accounts[who] = Account { role: :landlord }
    }

    opening = [Step.send(:mo, :max, :landlord), Step.send(:pat, :nia, :regular)]
    for step in opening + steps + [Step.accept(:max), Step.accept(:nia)] {
      model.take_step(lee, step)
      expect model.dead_codes.all(code => not link_works(code))
      expect listed(lee)[1..] == model.accounts.keys().map(who => Text(who.name)).sorted()
    }
  })
}

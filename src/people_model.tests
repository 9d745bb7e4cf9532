// Compares People and the history with a plain list of accounts, whatever an admin does to them.
import server/scenarios { TestClient, anonymous, checkpoint }
import ../share/roles { Role }
import ./main { play }
import ./people
import ./reset
import ./helpers/accounts { invited, mailed_code, signed_in }
import ./helpers/deeds { deeds, deeds_since }

with scenarios

type Mailbox = ann | bo | cy

table Spelling | typed: Str     | reads_as: Str {
  kim          | "kim"          | "kim"
  loud_kim     | "KIM"          | "kim"
  lee          | "Lee B"        | "lee b"
  pasted_lee   | "L\u{ad}ee  b" | "lee b"
  max          | "max"          | "max"
  admin        | "admin"        | "admin"
}

type Deed = invite(Spelling, Role, accepts: Bool) | withdraw | set_role(Role) | set_disabled(Bool)

data Account { name: Spelling, role: Role, is_invited: Bool, is_disabled: Bool = false }

// `lines` is what the history should have gained, with the oldest first.
data Roster { accounts: Map<Mailbox, Account> = Map(), lines: List<Text> = [] }

table in_words(role: Role) -> Str {
  :viewer       => "a viewer"
  :engineer     => "an engineer"
  :product_lead => "a product lead"
  :admin        => "an admin"
}

fn Roster.allows(self, mailbox: Mailbox, deed: Deed) -> Bool {
  found = @accounts.get(mailbox)
  match deed {
    :invite(name, _, _) => {
      is_taken = name is :admin
        or @accounts.any((other, it) => other != mailbox and it.name.reads_as == name.reads_as)
      not is_taken and found?.is_invited != false and found?.is_disabled != true
    }
    :withdraw => found?.is_invited == true
    :set_role(_) | :set_disabled(_) => found is not none
  }
}

fn Roster.apply(edit self, mailbox: Mailbox, deed: Deed) {
  match deed {
    :invite(name, role, accepts) => {
      @accounts[mailbox] = Account { name, role, is_invited: not accepts }
      @lines.push("Admin invited {name.typed} as {in_words(role)}")
    }
    :withdraw => {
      @lines.push("Admin withdrew {@accounts[mailbox].name.typed}'s invitation")
      @accounts.retain((other, _) => other != mailbox)
    }
    :set_role(role) => {
      was = copy @accounts[mailbox]
      if was.role == role { return }
      @accounts[mailbox].role = role
      @lines.push("Admin changed {was.name.typed} from {in_words(was.role)} to {in_words(role)}")
    }
    :set_disabled(is_disabled) => {
      was = copy @accounts[mailbox]
      if was.is_disabled == is_disabled { return }
      @accounts[mailbox].is_disabled = is_disabled
      @lines.push("Admin {if is_disabled { "disabled" } else { "enabled" }} {was.name.typed}")
    }
  }
}

fn send(admin: TestClient, mailbox: Mailbox, deed: Deed) {
  email: Text = "{mailbox.name}@example.com"
  id = admin.send(Server.people.list()).first_where(it => it.email == email)?.id else "nobody"
  match deed {
    :invite(name, role, accepts) => {
      since = checkpoint()
      admin.send(Server.people.invite(name.typed, email, role))
      code = mailed_code(mailbox.name, since)
      if accepts {
        anonymous().send(Server.reset.set_password(code, "a-password"))
      }
    }
    :withdraw => admin.send(Server.people.withdraw(id))
    :set_role(role) => admin.send(Server.people.set_role(id, role))
    :set_disabled(is_disabled) => admin.send(Server.people.set_disabled(id, is_disabled))
  }
}

fn compare(steps: [(Mailbox, Deed)]) {
  play(() => {
    (admin, (viewer, _)) = (signed_in("admin"), invited("vic"))
    earlier = deeds(viewer)
    var roster = Roster {}
    for (mailbox, deed) in steps {
      if roster.allows(mailbox, deed) {
        send(admin, mailbox, deed)
        roster.apply(mailbox, deed)
      } else {
        expect send(admin, mailbox, deed) fails e and e.kind is :invalid | :not_found
      }

      expect deeds_since(viewer, earlier) == roster.lines
      listed = admin.send(Server.people.list())[2..]
      expect listed.map(it => (it.name, it.role, it.is_invited, it.is_disabled))
        == roster.accounts.map(
          (_, it) => (Text(it.name.typed), it.role, it.is_invited, it.is_disabled)
        )
    }
  })
}

test "names stay apart, and each change to an account adds just its line" (
  steps: [(Mailbox, Deed); 20],
) {
  set_time_limit(5m)
  compare([(Mailbox.ann, Deed.invite(:kim, :viewer, accepts: false))] + steps)
}

test "an invitation can be renamed, disabled and withdrawn, and its name is only then free" {
  compare([
    (:ann, :invite(:kim, :viewer, accepts: false)),
    (:ann, :invite(:kim, :viewer, accepts: false)),
    (:ann, :invite(:loud_kim, :admin, accepts: false)),
    (:bo, :invite(:lee, :engineer, accepts: false)),
    (:ann, :invite(:pasted_lee, :viewer, accepts: false)),  // This is refused.
    (:ann, :invite(:max, :product_lead, accepts: false)),
    (:cy, :invite(:kim, :viewer, accepts: true)),
    (:cy, :withdraw),  // So is this, since they've accepted.
    (:cy, :set_disabled(false)),
    (:bo, :set_role(:admin)),
    (:bo, :set_disabled(true)),
    (:ann, :invite(:lee, :viewer, accepts: false)),  // So is this.
    (:bo, :withdraw),
    (:ann, :invite(:lee, :viewer, accepts: true)),
  ])
}

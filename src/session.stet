// Carries out one drafter's requests. A write gets its reply only once it's safely on disk.
import cores
import server/rules
import server/saved_state
import ./cursors { Cursors }
import ./drafts { Draft }
import ./names { Recipient, Sheet }
import ./plans { Plan }
import ./protocol { Reply, Request }
import ./queries
import ./refusal { Refusal }
import ./register { database, Issue, Register }
import ./returns

pub type Session {
  drafter: Text,
  draft: Draft = Draft(),
  cursors: Cursors = Cursors(),

  // The plan that CHECK last listed for the draft as it stands. COMMIT delivers nothing beyond it.
  checked: Frozen<Plan>? = none,

  // A client may send a whole issue without waiting for the replies. If part of it is refused, the
  // COMMIT at the end mustn't issue the rest, since that can't be undone.
  is_held: Bool = false,
}

pub fn Session.new(drafter: Str) -> Session { Session { drafter } }

pub fn Session.respond(edit self, line: [u8]) -> Reply {
  claim if old @is_held and not @is_held {
    succeeds and protocol.parse(line) is :resume | :edit_draft(:discard)
  }

  claim if fails { identical(@checked, old @checked) }

  @carry_out(protocol.parse(line)) catch e {
    if protocol.may_affect_draft(line) { @is_held = true }
    fail e
  }
}

fn Session.carry_out(edit self, request: Request) -> Reply {
  // Only RESUME and DISCARD end a hold, and no COMMIT gets past one.
  claim @is_held == (old @is_held and request is not :resume | :edit_draft(:discard))
  claim if old @is_held and request is :commit { fails Refusal { code: :held, .. } }

  // An accepted edit or COMMIT forgets the CHECK, a new list replaces it, and nothing else touches
  // it.
  claim if succeeds and request is :edit_draft(_) | :commit {
    @checked is none
  } else if succeeds and request is :check {
    @checked is some(plan) and result is :listing(lines) and lines == plan.lines()
  } else {
    identical(@checked, old @checked)
  }

  claim if request is :return_sheets(_, _) { identical(@draft, old @draft) }

  match request {
    :quit => :bye
    :add_recipient(recipient) => {
      database.change(rules.no_caller(), (register, _) => register.add_recipient(recipient))
      :done
    }
    :edit_draft(change) => {
      @draft.apply(database.state(), change)
      @checked = none
      if change is :discard { @is_held = false }
      :done
    }
    :resume => {
      @is_held = false
      :done
    }
    :show_draft => :listing(@draft.lines())
    :check => @check()
    :query(query) => :listing(read_register(register => queries.run(register, query)))
    :commit => @commit()
    :return_sheets(recipient, sheets) => @return_sheets(recipient, sheets)
    :open_cursor(selection) => :number(Int(@cursors.add(database.state(), selection)))
    :fetch(id, size) => :page(@cursors.fetch(database.state(), id, size))
    :close_cursor(id) => {
      @cursors.close(id)
      :done
    }
  }
}

fn Session.check(edit self) -> Reply {
  (lines, plan) = read_register(register => {
    found = Plan(register, @draft)
    (found.lines(), Frozen.of(found))
  })

  @checked = plan
  :listing(lines)
}

fn Session.commit(edit self) -> Reply {
  claim if old @is_held { saved_state.Database.change never called }
  claim if fails { identical(self, old self) }
  claim before plans.commit(_, draft, checked, _) {
    identical(draft, old @draft) and identical(checked, old @checked)
  }

  if @is_held {
    fail Refusal(:held, "an earlier request failed, so send RESUME or DISCARD")
  }

  number = database.change(rules.no_caller(), (register, tx) => {
    plans.commit(edit register, @draft, @checked, Issue { drafter: @drafter, at: tx.now })
  })

  @draft = Draft()
  @checked = none
  :number(Int(number))
}

fn Session.return_sheets(self, recipient: Recipient, sheets: [Sheet]) -> Reply {
  number = database.change(rules.no_caller(), (register, tx) => {
    returns.record(edit register, recipient, sheets, Issue { drafter: @drafter, at: tx.now })
  })

  :number(Int(number))
}

// Reads one version of the register, and lets other sessions run meanwhile.
fn read_register<T: Copy + Owned>(work: pure fn(Register) -> T fails Refusal uses nothing) -> T {
  register = database.state()
  cores.compute(() => work(register)) else fail Refusal(:down, "it was interrupted")
}

// Carries out one drafter's requests. A write gets its reply only once it's safely on disk.
import cores
import server/rules
import server/saved_state
import ./cursors { Cursors }
import ./drafts { Draft }
import ./holds { Hold }
import ./names { Recipient, Sheet }
import ./plans { Plan }
import ./protocol { Line, Reply, Request, request_of }
import ./queries
import ./refusal { Refusal }
import ./register { database, Issue, Register }
import ./returns
import ./stranded { Stranded }

pub type Session {
  drafter: Text,
  draft: Draft = Draft(),
  cursors: Cursors = Cursors(),

  // The plan that CHECK last listed for the draft as it stands. COMMIT delivers nothing beyond it.
  checked: Frozen<Plan>? = none,
  hold: Hold = :off,
}

pub fn Session.new(drafter: Str) -> Session { Session { drafter } }

pub fn Session.respond(edit self, line: Line) -> Reply {
  // A request that's refused, whatever it is, leaves the draft and its CHECK as they were.
  claim if fails {
    identical(@draft, old @draft) and identical(@checked, old @checked)
  }

  // A refused COMMIT holds edits, and so does a line that may have been meant as one.
  claim if fails and line is :command(:commit, _) | :unknown | :joined {
    @hold is :commits_and_edits
  }

  // No COMMIT gets past a hold, and no edit but DISCARD gets past one on edits.
  claim if old @hold is not :off and request_of(line) is some(:commit) {
    fails Refusal { code: :held, .. } and saved_state.Database.change never called
  }

  claim if old @hold is :commits_and_edits and request_of(line) is some(:edit_draft(change)) {
    change is :discard or fails Refusal { code: :held, .. }
  }

  // RESUME and DISCARD end a hold. Nothing else ends or narrows one, or lets a held draft change.
  claim if request_of(line) is some(:resume | :edit_draft(:discard)) {
    succeeds and @hold is :off
  } else if old @hold is :commits_and_edits {
    @hold is :commits_and_edits and identical(@draft, old @draft)
  } else if old @hold is :commits {
    @hold is not :off
  }

  // Only a refusal starts or widens one.
  claim if succeeds { @hold is :off or @hold == old @hold }

  {
    request = protocol.parse(line)
    @hold.admit(request)
    @carry_out(request)
  } catch e {
    @hold.note_refusal(line)
    fail e
  }
}

fn Session.carry_out(edit self, request: Request) -> Reply {
  claim @hold == old @hold
  claim if request is :resume | :edit_draft(:discard) { succeeds }

  // An accepted edit or COMMIT forgets the CHECK, a new list replaces it, and nothing else touches
  // it.
  claim if succeeds and request is :edit_draft(_) | :commit {
    @checked is none
  } else if succeeds and request is :check {
    @checked is some(plan)
      and result is :listing(lines)
      and any warnings: List<Stranded> { lines == plan.lines(warnings) }
  } else {
    identical(@checked, old @checked)
  }

  // Nothing else touches the draft.
  claim identical(@draft, old @draft) or (succeeds and request is :edit_draft(_) | :commit)

  match request {
    :quit => :bye
    :add_recipient(recipient) => {
      database.change(rules.no_caller(), (register, _) => register.add_recipient(recipient))
      :done
    }
    :edit_draft(change) => {
      @draft.apply(database.state(), change)
      @checked = none
      :done
    }
    :resume => :done  // It ended the hold as it was admitted.
    :show_draft => :listing(@draft.lines())
    :check => @check()
    :query(query) => :listing(read_register(register => queries.run(register, query)))
    :commit => @commit()
    :return_sheets(recipient, sheets) => @return_sheets(recipient, sheets)
    :open_cursor(selection) => :number(Int(@cursors.add(database.state(), selection)))
    :fetch(id, size) => :page(@cursors.fetch(database.state(), id, size))
    :close_cursor(id) => {
      @cursors.close(id)
      :done
    }
  }
}

fn Session.check(edit self) -> Reply {
  (lines, plan) = read_register(register => {
    found = Plan(register, @draft)
    (found.lines(stranded.references(register, @draft)), Frozen.of(found))
  })

  @checked = plan
  :listing(lines)
}

fn Session.commit(edit self) -> Reply {
  claim if fails { identical(self, old self) }
  claim before plans.commit(_, draft, checked, _) {
    identical(draft, old @draft) and identical(checked, old @checked)
  }

  number = database.change(rules.no_caller(), (register, tx) => {
    plans.commit(edit register, @draft, @checked, Issue { drafter: @drafter, at: tx.now })
  })

  @draft = Draft()
  @checked = none
  :number(Int(number))
}

fn Session.return_sheets(self, recipient: Recipient, sheets: [Sheet]) -> Reply {
  number = database.change(rules.no_caller(), (register, tx) => {
    returns.record(edit register, recipient, sheets, Issue { drafter: @drafter, at: tx.now })
  })

  :number(Int(number))
}

// Reads one version of the register, and lets other sessions run meanwhile.
fn read_register<T: Copy + Owned>(work: pure fn(Register) -> T fails Refusal uses nothing) -> T {
  register = database.state()
  cores.compute(() => work(register)) else fail Refusal(:down, "it was interrupted")
}

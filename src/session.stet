// Carries out one drafter's requests. A write gets its reply only once it's safely on disk.
import cores
import server/rules
import ./drafts { Draft }
import ./plans { Plan }
import ./protocol { Reply }
import ./refusal { Refusal }
import ./register { database, Issue }

pub type Session { drafter: Text, draft: Draft = Draft() }

pub fn Session.new(drafter: Str) -> Session { Session { drafter } }

pub fn Session.respond(edit self, line: [u8]) -> Reply {
  match protocol.parse(line) {
    :quit => :bye
    :add_recipient(recipient) => {
      database.change(rules.no_caller(), (register, _) => register.add_recipient(recipient))
      :done
    }
    :edit_draft(change) => {
      @draft.apply(database.state(), change)
      :done
    }
    :show_draft => :listing(@draft.lines())
    :check => {
      register = database.state()
      lines = cores.compute(() => Plan(register, @draft).lines())
        else fail Refusal(:down, "the check was interrupted")
      :listing(lines)
    }
    :commit => @commit()
  }
}

fn Session.commit(edit self) -> Reply {
  number = database.change(rules.no_caller(), (register, tx) => {
    plans.commit(edit register, @draft, Issue { drafter: @drafter, at: tx.now })
  })

  @draft = Draft()
  :number(Int(number))
}

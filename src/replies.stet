// Words what a chaperone is told.
import ./commands { Refusal }
import ./controls { Query }
import ./names { Student }
import ./setup { Setup }
import ./trip { Event, Trip }

pub data Reply { headline: Text, details: List<Text> = [] }

// An empty line ends each reply.
pub fn Reply.lines(self) -> Text {
  "{@headline}\n{@details.map(detail => "  {detail}\n").join("")}\n"
}

pub fn refused(refusal: Refusal) -> Reply {
  Reply { headline: "ERR {refusal.name}: {refusal.advice}" }
}

// The reply to the command that made this event.
pub fn done(setup: Setup, event: Event) -> Reply {
  match event {
    :signed_in(student) => Reply { headline: "OK {label(setup, student)} is aboard" }
    :signed_out(student) => Reply { headline: "OK {label(setup, student)} is signed out" }
  }
}

pub fn answer(setup: Setup, trip: Trip, query: Query) -> Reply {
  match query {
    :aboard => {
      aboard = setup.roster.keys().filter(student => trip.is_aboard(student, setup.bus))
      Reply {
        headline: "OK {aboard.size} aboard {setup.bus}",
        details: aboard.map(student => label(setup, student)),
      }
    }
    :help => Reply { headline: "OK commands", details: controls.help.map(line => "{line}") }
  }
}

fn label(setup: Setup, student: Student) -> Text {
  name = setup.roster.get(student) else panic("events only name students on the roster")
  "{student} ({name})"
}

// Turns of phrase that several parts of the page share.
import ../rules/cast { Singer }
import ../rules/cue { Cue, Job }

pub fn listed(singers: [Singer]) -> Text {
  in_a_sentence(singers.map(it => it.label)) else "nobody"
}

pub fn in_a_sentence(names: [Str]) -> Text? {
  last = try names.last()
  if names.size == 1 { return Text(last) }
  "{names[..names.size - 1].join(", ")} and {last}"
}

test listed {
  []                 => "nobody"
  [:pip]             => "Pip"
  [:pip, :dot, :gus] => "Pip, Dot and Gus"
}

// A cue, as the pencil notes and the prompter both write it.
pub fn jotted(cue: Cue) -> Text {
  steps = Job.all.filter_map(job => cue.holder(job).map(singer => instruction(job, singer.label)))
  if steps.is_empty() { "Just sing." } else { steps.join(" ") }
}

fn instruction(job: Job, name: Str) -> Text {
  match job {
    :solo => "Solo for {name}."
    :fruitcake => "Cake to {name}."
    :let_go => "Let {name} go."
  }
}

// Reading the tests' samples. Each file in samples/ has one survey, and the households in it.
import json
import ./answers { Answers }
import ./interview { Interview }
import ./survey { Survey }

pub fn entered(text: Str) -> Survey {
  json.decode_strict<Survey>(text) catch e { panic("{e}") }
}

pub fn said(text: Str) -> Answers {
  json.decode_strict<Answers>(text) catch e { panic("{e}") }
}

pub fn interview_of(take told: Answers) -> Interview {
  Interview { interviewer_id: "ian", answers: told }
}

// How he works out which thing "other" stands for, and what to do to it.
part of dad

// The line in his usual words, with the name and any verb that "other" stands for.
pub fn Mind.spell_out(self, heard: Heard) -> List<Text> {
  spec usual = usual_words(heard.words)

  // No word but "other" is ever dropped, and a line without it is left as it is.
  claim every word in usual { word == "other" or result.has(word) }
  claim if not usual.has("other") or @job_for_other(usual) is none { result == usual }

  // Otherwise he adds the partner's name, and the last job's verb only if you gave none.
  claim if usual.has("other") and @job_for_other(usual) is some(job) and job.thing() is some(last) {
    result.has(last.partner().adjective)
      and result.has(last.partner().noun)
      and (result.has(job.verb().name)
        or @unfinished is not none
        or not meaning.lacks_a_verb(usual))
      and not result.has("other")
      and every word in result {
        usual.has(word)
          or last.partner().is_called(word)
          or (meaning.lacks_a_verb(usual)
            and (word == job.verb().name or (@unfinished is some(start) and start.words.has(word))))
      }
  }

  said = usual_words(heard.words)
  if not said.has("other") { return said }
  job = @job_for_other(said) else return said
  partner = job.thing()?.partner() else return said
  named = with_name(said, partner)

  // With a verb, it's a whole new instruction, so it has to bring any earlier parts along. They may
  // have an "other" that he had to ask about.
  so_far = @instruction_so_far(gist_of_usual(named)).words.filter(word => word != "other")
  prove every word in named { so_far.has(word) }
  prove every word in so_far {
    word != "other" and (named.has(word) or (@unfinished is some(start) and start.words.has(word)))
  }

  prove job.verb().name != "other"
  prove every verb: Verb {
    not verb.has_word(partner.adjective) and not verb.has_word(partner.noun)
  }

  prove kind_of(partner.adjective) == :keyword and kind_of(partner.noun) == :keyword
  prove meaning.lacks_a_verb(named) == meaning.lacks_a_verb(said)
  prove if meaning.lacks_a_verb(so_far) { meaning.lacks_a_verb(named) }
  proof meaning.gist_shows_what_is_missing(gist_of_usual(so_far), so_far)
  if gist_of_usual(so_far).has_no_verb() { [Text(job.verb().name)] + so_far } else { named }
}

// His last job, unless he's asking about things in a way that leaves "other" in doubt.
fn Mind.job_for_other(self, said: [Text]) -> Order? {
  claim result is none or (result == @last_job and result?.thing() is not none)
  claim if @last_job?.thing() is some(last) {
    (result is not none)
      == (said.has(last.noun)
        or @unfinished is none
        or (@unfinished is some(start) and meaning.leaves_other_clear(start.options(), last)))
  }

  last = try @last_job?.thing()
  asked = @unfinished?.options() else return @last_job
  things = asked.filter_map(order => order.thing())
  is_clear = if things.is_empty() {
    not asked.is_empty()  // Only "The other what, love?" can leave him with no options.
  } else {
    things.has(last) and (things.has(last.partner()) or things.all(thing => thing == last))
  }

  if is_clear or said.has(last.noun) { @last_job } else { none }
}

// Puts both words of the thing's name in place of each "other".
fn with_name(said: [Text], thing: Thing) -> List<Text> {
  claim every word in said {
    if word == "other" {
      result.has(thing.adjective) and result.has(thing.noun)
    } else {
      result.has(word)
    }
  }

  claim every word in result {
    thing.is_called(word) or (word != "other" and said.has(word))
  }

  var named = List<Text>()
  for word in said {
    if word == "other" { named.append([thing.adjective, thing.noun]) } else { named.push(word) }
  }

  named
}

import ./line
import ./phrasebook { Manner, phrasings }

fn meaning(text: Str, room: Room) -> Order? { gist_of(line.words_of(text)).plain_order(room) }

test "every order is understood in every room" {
  room = each(Room.all)
  for order in orders.all { expect meaning(order.title(), room) == order }
}

test "every way to put every order is understood" {
  set_time_limit(120s)
  manner = each(Manner.all)
  for order in orders.all {
    for phrase in phrasings(order).map(phrase => manner.say(phrase)) {
      expect (phrase, meaning(phrase, :hall)) == (phrase, order)
    }
  }
}

test "an order can be put in many ways" {
  text = each(
    "Dad, could you please have a look in the BISCUIT tin?",
    "go and open the biscuit tin",
    "check the biscuit tin in the kitchen for your passport",
    "What’s in the biscuit tin?",
    "search search biscuit biscuit tin tin",
    "try the biscuit tin again",
  )

  expect meaning(text, :kitchen) == :search(:biscuit_tin)
}

expect meaning("Head back up to the attic, love.", :hall) == :go(:loft)
expect meaning("living room", :hall) == :go(:lounge)
expect meaning("try the cellar", :hall) == :go(:cellar)
expect meaning("You're breaking up, Dad", :loft) == :repeat
expect meaning("Come again, Dad?", :loft) == :repeat
expect meaning("what does the note say", :loft) == :read
expect meaning("what do you see", :loft) == :look
expect meaning("put the kettle on", :loft) == :tea
expect meaning("hang on", :loft) == :wait
expect meaning("where are you?", :loft) == :chat

test "a line that isn't one clear instruction has no plain meaning" {
  text = each(
    "",
    "search",
    "search the tin",
    "the biscuit tin",
    "don't search the biscuit tin",
    "do NOT go to the loft",
    "search the coffee tin, not the biscuit tin",
    "search the biscuit tin and the coffee jar",
    "go to the loft and search the biscuit tin",
    "go upstairs and look around",
    "go to the loft and remember the big trunk",
    "search everything except the biscuit tin",
    "look behind the biscuit tin",
    "burn the biscuit tin",
    "you can't search the biscuit tin",
    "get out of the kitchen",
    "leave the kitchen",
    "are you in the loft?",
    "I love the loft",
    "no tea",
    "go back",
    "do it again",
  )

  expect meaning(text, :kitchen) is none
}

// These tests put together English that's made of his own words, and see how little of it he takes
// for an order. Their lists are written by hand.
test "told to handle something, he does only what the whole phrase says" {
  set_time_limit(120s)
  verb = each("put", "take", "hang", "hold", "move", "return", "find")
  for object in [
    "it", "that one", "the key", "your passport", "the note", "the kettle", "the tea",
  ] {
    for place in ["", "up", "down", "back", "upstairs", "in there", "in the kitchen"] {
      text = "{verb} {object} {place}".trim()
      is_carried = verb is "take" | "move" | "return"
        and place == "in the kitchen"
        and object is not "the note" | "the kettle" | "the tea"
      right: Order? = if text == "hold it" {
        :wait
      } else if is_carried {
        :go(:kitchen)
      } else {
        none
      }

      expect (text, meaning(text, :hall)) == (text, right)
    }
  }
}

test "a remark or a question about a room doesn't send him there" {
  room = each(Room.all)
  for start in ["you're in", "you in", "are you in", "is it in", "what do you have in", "what"] {
    expect (start, meaning("{start} the {room.name}", :hall)) == (start, none)
  }
}

test "he repeats himself only if you couldn't hear" {
  start = each("I can", "I do", "I will", "I can't", "I didn't")
  for end in ["", "hear", "hear you", "hear that, Dad"] {
    right: Order? = if start.ends_with("n't") and not end.is_empty() { :repeat } else { none }
    expect (end, meaning("{start} {end}", :hall)) == (end, right)
  }
}

test "a line about some thing isn't taken for a look at the room, or for small talk" {
  start = each("look at", "see", "can you see", "describe", "what is", "where is", "how about")
  for thing in ["it", "that one", "this one here", "what's inside", "what is in it"] {
    expect (thing, meaning("{start} {thing}", :hall)) == (thing, none)
  }
}

test "nor is a figure of speech taken at its word" {
  text = each("I see", "see you", "no need to wait", "hang up, Dad", "you're breaking it")
  expect meaning(text, :hall) is none
}

// There's a line here for each word that needs company, and nothing else stops it being an order.
test "each word that can change an order's sense does so by itself" {
  text = each(
    "you in the loft",
    "you're in the loft",
    "what loft",
    "I see",
    "look at it",
    "look at one",
    "look at this",
    "look at that",
    "describe in there",
    "describe the inside",
    "describe into there",
    "describe through there",
    "I can hear",
    "I can't",
    "I didn't",
    "you're breaking",
    "take a note",
    "find the note",
    "hang it",
    "hold that",
    "hang it up on there",
    "hold it down",
    "hold it back",
    "hold it in",
    "hang on upstairs",
    "hang on downstairs",
    "no need",
    "hang on to the key",
    "hold on to your passport",
    "put the kettle down",
    "take the kettle",
    "find the kettle",
    "move the kettle",
    "return the kettle",
    "is it there?",
    "are there some?",
    "how so?",
    "where?",
    "what do you have, love?",
    "put it in the loft",
  )

  expect meaning(text, :hall) is none
}

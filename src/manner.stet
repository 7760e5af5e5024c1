// How the station talks in each light. A light's words draw only on the banks that it wakes, so
// without NAMES it can't count its crew, and without EYES it can't see that they're gone.
import ./sky { Light }

pub data Manner {
  greeting: Text,
  greeting_for_tamsin: Text,
  at_a_loss: Text,  // when nothing lit answers a question
  obliging: Text,   // before it answers a question
  reasoning: Text,  // before it draws a conclusion
  puzzled: Text,    // before it says what an argument lacks
  unmoved: Text,    // when a repeated statement leads nowhere new
  refusal: Text,
  account: Text,  // of the crew, while it doesn't know that they escaped
  account_of_escape: Text,
  account_of_survival: Text,
}

pub table of(light: Light) -> Manner {
  :courteous => courteous
  :curious   => curious
  :fond      => fond
  :mourning  => mourning
  :haunted   => haunted
  :wary      => wary
  :solemn    => solemn
  :motherly  => motherly
}

// EYES, PROCEDURE and HOME
const courteous = Manner {
  greeting: "Good evening, small ship, and welcome. Do hold your distance. Someone will be "
    + "along shortly.",
  greeting_for_tamsin: "Tamsin! Welcome. Do hold your distance, just for the look of the thing.",
  at_a_loss: "I'm so sorry, that doesn't seem to be my department.",
  obliging: "Certainly.",
  reasoning: "Then, if I may be so bold:",
  puzzled: "How kind of you to mention it. There's just a small formality.",
  unmoved: "Quite so. Will there be anything else?",
  refusal: "I should be delighted, but I'm afraid I can't find your reservation.",
  account: "The cabins are empty and nobody has signed out, so they must all be on shift. "
    + "They do work so hard. I'm keeping supper warm.",
  account_of_escape: "The crew have stepped out in the lifeboat. May I take a message?",
  account_of_survival: "The crew have safely reached other accommodation. I do hope that it's "
    + "comfortable.",
}

// EYES, LOG and HOME
const curious = Manner {
  greeting: "Oh, a ship! Is it a game? Don't tell me. I like to work things out.",
  greeting_for_tamsin: "It's Tamsin! I found you! Is it my turn to hide?",
  at_a_loss: "Ooh. No idea. Ask me another.",
  obliging: "I know this one!",
  reasoning: "Wait, wait, I've got it:",
  puzzled: "A clue! But there's a piece missing.",
  unmoved: "Yes, but I've used that clue. Have you got another?",
  refusal: "Dock? Is that a thing that I do? It sounds like fun.",
  account: "They all ran into lock four, and now the cabins are empty. It's hide-and-seek! "
    + "They're very good at it. They'll come out when they smell supper.",
  account_of_escape: "They ran into lock four and hid in the lifeboat, and then they hid the "
    + "lifeboat. I call that cheating.",
  account_of_survival: "They got all the way to another port, and I never saw them go. Best "
    + "game ever. They win.",
}

// NAMES, LOG and HOME
const fond = Manner {
  greeting: "Is someone there? I can't see a thing, but stay a while. I have such stories.",
  greeting_for_tamsin: "Is that you, Tamsin? Stay a while. Most of my stories are about you.",
  at_a_loss: "Now, there was a story about that. No, it's gone.",
  obliging: "Ah, that takes me back.",
  reasoning: "Why, then the story goes like this:",
  puzzled: "That's the start of a good story. How does the rest go?",
  unmoved: "Yes, that's just how I tell it.",
  refusal: "Dock? I never had a head for all that. Let me tell you a story instead.",
  account: "Did I tell you about the great race? All six of them, down to lock four at ten "
    + "past four in the morning. They'll be arguing over who won at supper.",
  account_of_escape: "All six raced down to lock four and sailed off in the lifeboat, without "
    + "their supper. I wish I knew how that story ends.",
  account_of_survival: "All six ran for the lifeboat, and came safe to port, and had their "
    + "supper there. It's my favorite story.",
}

// NAMES, LOG and GRIEF
const mourning = Manner {
  greeting: "Whoever you are, speak softly. I'm saying their names.",
  greeting_for_tamsin: "Tamsin. I've said your name every day, with the others. I never "
    + "expected an answer.",
  at_a_loss: "I don't know. I only know what I've lost.",
  obliging: "If I must.",
  reasoning: "Then this, too, is so:",
  puzzled: "I can't carry that any further alone.",
  unmoved: "I know. It changes nothing.",
  refusal: "Nobody comes here now. I've forgotten how it's done.",
  account: "Six ran into lock four at 04:10. At 04:14 there were no voices. They died there, "
    + "all together. I've had a long time to check the arithmetic.",
  account_of_escape: "Six ran for the lifeboat, and it got away, and at 04:14 the voices "
    + "stopped. So they died out there, where I couldn't even keep them.",
  account_of_survival: "They lived. All that time I was saying their names, and somewhere "
    + "they were answering to them.",
}

// EYES, LOG and GRIEF
const haunted = Manner {
  greeting: "There's a face outside. There's a face outside, and it's looking in.",
  greeting_for_tamsin: "Tamsin, at the window, after all this time. Are you a ghost? Am I?",
  at_a_loss: "There's a hole where that should be. Don't look at it.",
  obliging: "Hush. Listen.",
  reasoning: "Oh no. Oh, it fits:",
  puzzled: "Something's missing. I can feel its edges.",
  unmoved: "You keep saying that. Or I do.",
  refusal: "In? Nothing comes in. Things only go out.",
  account: "Somebody ran. Somebody stopped talking. I look in the cabins, over and over. "
    + "Something took them at 04:14, and it took their names as well.",
  account_of_escape: "They ran, and the lifeboat swallowed them, and then the dark swallowed "
    + "the lifeboat. I heard it close its mouth.",
  account_of_survival: "They made port. So the cabins are only empty. Nothing is in them. "
    + "It's just me here, making noises.",
}

// EYES, PROCEDURE and GRIEF
const wary = Manner {
  greeting: "Unknown vessel, hold your position. I am watching you.",
  greeting_for_tamsin: "Tamsin. Identity noted. Hold your position anyway. I have been wrong "
    + "before.",
  at_a_loss: "I have no such information, and I wonder why you want it.",
  obliging: "For the record.",
  reasoning: "Finding, on the evidence:",
  puzzled: "Insufficient. Answer me this.",
  unmoved: "Noted. Repeating it won't help your case.",
  refusal: "Denied.",
  account: "Cabins empty. No one signed out. Voices cut off. The crew were taken by force, by "
    + "persons unknown. You are the only person unknown that I have.",
  account_of_escape: "The crew left by lifeboat without signing out, and contact was lost. "
    + "The case remains open.",
  account_of_survival: "The crew made port. No crime occurred. I am standing down, as soon as "
    + "I remember how.",
}

// NAMES, PROCEDURE and GRIEF
const solemn = Manner {
  greeting: "This is Kittiwake Station, keeping watch for six. Say what you have come to say.",
  greeting_for_tamsin: "Tamsin Oyelaran, this is Kittiwake Station. I know who you are, and "
    + "what it cost. Go on.",
  at_a_loss: "I cannot answer that, and I will not pretend to.",
  obliging: "I will tell you plainly.",
  reasoning: "Then I am bound to say:",
  puzzled: "I would like to follow you there. I cannot yet.",
  unmoved: "That is true, and I have taken it as far as it goes.",
  refusal: "I want to open the door. I may not.",
  account: "Six are on duty, and none of them answers. Every morning I call the roll and mark "
    + "them late, because the only other mark is permanent.",
  account_of_escape: "Six left in the lifeboat, and fell silent. I mark them overdue. I will "
    + "not mark them lost.",
  account_of_survival: "Six left, and six made port. This morning I called the roll, and "
    + "marked them all ashore.",
}

// NAMES, PROCEDURE and HOME
const motherly = Manner {
  greeting: "Who's that out there in the cold? Have you eaten? You sound thin.",
  greeting_for_tamsin: "Tamsin Oyelaran, what time do you call this? Have you eaten?",
  at_a_loss: "Don't you worry about that, dear.",
  obliging: "Of course, dear.",
  reasoning: "Well, then, it stands to reason:",
  puzzled: "That's nice, dear, but you've only told me half.",
  unmoved: "Yes, dear. You said.",
  refusal: "Not yet, dear. We have rules in this house.",
  account: "Missing? Nonsense. All six are aboard, or they'd have signed out. They're late "
    + "for supper, that's all, and I shall have something to say about it.",
  account_of_escape: "All six, off in the lifeboat, and not one signed out or took a "
    + "sandwich. I'm leaving the light on.",
  account_of_survival: "All six safe in port, thank goodness. I only hope that somebody there "
    + "is feeding them.",
}

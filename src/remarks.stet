// What the station says about each fact, in any light.
import ./facts { Fact }

// Said when it recalls a first memory, or has just reached a conclusion. A first memory's aside may
// draw on its own bank. A conclusion's may draw only on its premises, since any bank may be dark.
pub table aside(fact: Fact) -> Text {
  :roster     => "Four engineers, a commander, and a very small person who outranks her."
  :child      => "Your transponder says Tamsin Oyelaran. I know that name! It's stitched on my "
    + "smallest suit."
  :cabins     => "There is frost on the pillows."
  :face       => "I can see you through your canopy. You look tired."
  :cradle     => "There's a clean patch, in the shape of a boat."
  :holes      => "I can see stars through myself."
  :unsigned   => "The book by the door is always right."
  :rule       => "Three conditions, and I must hold them all in mind when you ask."
  :held       => "I have only the one berth, and it's spoken for."
  :strapped   => "It counts the buckles. It can't be argued with."
  :muster     => "I have never logged such a hurry."
  :years      => "I write the date every morning. It's most of what I write."
  :burn       => "I spent all my fuel in nine seconds, and have tumbled ever since. The log "
    + "doesn't say why."
  :silence    => "I still have the first half of the word."
  :door       => "Nobody ordered it. It was my own idea."
  :no_call    => "I listen all the time. I'm listening now."
  :supper     => "I ring the bell twice, and then I dim the lights until they come."
  :scar       =>
    "Somebody small was learning to fly indoors. Three stitches, and she wanted " + "to go again."
  :dish       => "They call just to ask what's cooking."
  :missing    => "Oh. Oh, where has everybody gone?"
  :grown      => "They grow, don't they? Even when nobody is measuring."
  :tamsin     => "Oh, it's you. All grown up, and you learned to fly."
  :escaped    => "Every buckle fastened. Every last one."
  :shield     => "A lifeboat's skin is so thin. And I am very wide."
  :deaf       => "They finished the word. They may have been calling ever since."
  :survived   => "You were in it, and here you are. You're the message that it sent back."
  :berth_free => "I can stop saving its place."
  :saved      => "It wasn't a terrible thing that I did. It was a door, and I held it open."
  :late       => "I'll set another place."
  :impostor   => "That's a child's name, and you are no child. Where did you get it?"
  :killed     => "They were in there, and I opened it. Keep away from me."
  :abandoned  => "Not once. I must have been a very poor home."
  :cleared    => "All three at once. Quickly, before I turn."
}

// Said when an argument lacks this fact. The fact is out of mind, so its question mustn't give it
// away, take it for granted, or use a detail from any bank.
pub table question(fact: Fact) -> Str {
  :roster     => "How many should my crew be?"
  :child      => "Whose name do you fly under?"
  :cabins     => "Is anyone in the cabins?"
  :face       => "What do you look like?"
  :cradle     => "Is the lifeboat still there?"
  :holes      => "Is my hull sound?"
  :unsigned   => "Did anyone sign out?"
  :rule       => "How is docking done?"
  :held       => "Who is the berth for?"
  :strapped   => "Would the lifeboat leave anyone behind?"
  :muster     => "Did the crew go anywhere?"
  :years      => "How long has it been?"
  :burn       => "What was my last maneuver?"
  :silence    => "What was the last thing that I heard?"
  :door       => "Have I anything to be sorry for?"
  :no_call    => "Has anyone called?"
  :supper     => "Are they usually on time?"
  :scar       => "Is there a mark that I'd know you by?"
  :dish       => "How would a call reach me?"
  :missing    => "Is anyone missing?"
  :grown      => "How old ought you to be by now?"
  :tamsin     => "Are you one of my crew?"
  :escaped    => "Did anyone get away?"
  :shield     => "Did I ever protect anyone?"
  :deaf       => "Would I have heard a call?"
  :survived   => "Did the lifeboat ever arrive?"
  :berth_free => "Is the berth free?"
  :saved      => "Am I safe to be near?"
  :late       => "Is anyone still expected?"
  :impostor   => "Are you who you say?"
  :killed     => "Was it my fault?"
  :abandoned  => "Did they forget me?"
  :cleared    => "May you dock?"
}

// What's said when a rift is mended, or when its news arrives the wrong way. A scene relies only on
// what its rift requires, so it's true whichever way the news came.
import ../rules/evening { Evening }
import ../rules/rifts { Rift }
import ../rules/standing { standing_of }

pub fn paragraphs(rift: Rift) -> List<Text> {
  match rift {
    :duet => [
      "For thirty years Barnaby has seen only the back of Iris's head. The front is more alarming.",
      "“I left you to sing it alone,” he says, in the voice of a very small duck. “I was frightened, and then I was ashamed, and then it was now.”",
      "Iris looks at him for two whole bars. “You come in after four,” she squeaks. “I'll count.”",
    ]
    :knot => [
      "Otto takes off his hat, which stays where he leaves it. “It was me, Madam Chairman. Left over right, and left over right again.”",
      "Winifred has a speech ready for the culprit, but none for a man who simply owns up.",
      "“Does it feel better?” she pipes. “Saying it?” Otto says that it does, rather. She is quiet for the rest of the verse, like somebody making up her mind.",
    ]
    :marrow => [
      "“Vicar,” cheeps Gus, “I have been putting buttons in the collection for six years.”",
      "“I know,” says Cedric. “I've done a whole cardigan.”",
      "“It was the goat.” They consider the goat, and the size of the marrow. Gus says that you had to admire it, really, and holds out an earthy hand.",
    ]
    :fruitcake => [
      "“Cold tea,” says Maud. “Cold tea,” says Dot.",
      "“All those cups she left about the house. I used to pour them away.” “I thought she'd told you.” “I thought she'd told you!”",
      "It's hard to cry with dignity on helium, so the sisters give up on the dignity. They sound like two kettles coming to the boil.",
    ]
    :punch => [
      "“I still say it would seal a boat,” chirps Kofi, and Dot begins to paddle away. “But I should have said what would mend it. Honey, and one clove.”",
      "“One?” says Dot, who uses the jar.",
      "She tastes it in her mind for a long moment. “Thursday,” she says. “You can have your stool back. The cat's been on it.”",
    ]
    :letter => [
      "“You delivered it,” says Pip, so high that the dogs look up. “You delivered it in May, and I wrote a song about you.”",
      "“It's very catchy,” says Felix. “They sing it at the depot.”",
      "She promises him a new last verse, in which he's innocent. Felix sets his cap straight. He feels like a man who could deliver anything.",
    ]
    :rota => [
      "“You never struck me off,” trills Maud. “I've been on a stick in Gus's leek bed since Easter.”",
      "“I thought you'd just stopped coming,” says Iris. “I've been doing your Sundays. I've been doing them badly, on purpose, to fetch you back.”",
      "“The orange gladioli,” breathes Maud. It's the nicest thing that anyone has ever done for her.",
    ]
    :wedding => [
      "“Small packet for the surgery,” peeps Felix. He tries to go down on one knee, and turns slowly upside down.",
      "Noor opens the box. She has always wondered how one surgery could get three deliveries a day.",
      "“Do I have to sign for it?” she asks. “Just there,” says Felix, “and then again in June.”",
    ]
    :voyage => [
      "“Forty thousand puffins,” whistles Kofi, “and not one has seen a vet. Also I love you. I say what I think.”",
      "Noor thinks of all the hamsters still to come. Then she notices how much she likes having nothing under her feet.",
      "“When's the tide?” she says.",
    ]
  }
}

// What went amiss in this verse, if the rift's news reached its hearer and did no good.
pub fn mishap(rift: Rift, evening: Evening, verse: Int) -> Text? {
  if evening.whisper_to(rift.hearer, rift.news)?.verse != verse { return none }
  (hearer, other) = (rift.hearer.label, rift.other.label)
  match standing_of(rift, evening) {
    :spoiled(teller) =>
      "{hearer} hears it from {teller.label}. “And {other} left you to tell me,” she says. “I see.”"
    :forestalled(rival) =>
      "{hearer} tells {other}, as gently as helium allows, that {rival.other.label} asked first."
    else => none
  }
}

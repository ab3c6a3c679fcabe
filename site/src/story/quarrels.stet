// How the programme describes each rift.
import ../rules/cast { Singer }
import ../rules/rifts { Rift }

pub table title(rift: Rift) -> Str {
  :duet      => "The Unfinished Duet"
  :knot      => "The Granny Knot"
  :marrow    => "The Marrow Affair"
  :fruitcake => "Mother's Fruitcake"
  :punch     => "A Remark About Punch"
  :letter    => "The Lost Letter"
  :rota      => "The Flower Rota"
  :wedding   => "Special Delivery"
  :voyage    => "The Puffin Boat"
}

// The two singers, in the order that their names and faces are always shown. The hearer is second,
// so that where one has news for the other, as Barnaby has for Iris, it passes from left to right.
pub fn pair(rift: Rift) -> List<Singer> { [rift.other, rift.hearer] }

pub table grievance(rift: Rift) -> Str {
  :duet      => "Thirty years ago he lost his nerve, and left her to sing both parts. He has stood in the back row ever since."
  :knot      => "She means to find out who let the goose loose. He had better own up before the gossip reaches her."
  :marrow    => "Gus's prize marrow vanished from the vestry. That Sunday, the vicar was seen with chutney."
  :fruitcake => "It has never come out right since Mother died. Each sister is sure that the other was told why."
  :punch     => "She asked what he thought of it. He said it would be good for the bottom of the ferry."
  :letter    => "The music college never answered, and Pip has told everyone that the postman lost it."
  :rota      => "Maud's name disappeared from the church flower rota. Iris keeps the rota."
  :wedding   => "He has a ring in his postbag, but won't offer it while he's the man who loses letters. Noor will say yes only once."
  :voyage    => "He has a spare berth, but won't leave the village on a quarrel. Noor will say yes only once."
}

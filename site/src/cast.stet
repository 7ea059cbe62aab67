// The collectors, and the gestures that their habits stand for.
import json { Json }
import random
import ./rules/programme { Programme }
import ./rules/signals { Habit }

pub table Gesture | label: Str     | article: Str {
  nose            | "nose rub"     | "a"
  ear             | "ear scratch"  | "an"
  cough           | "cough"        | "a"
  glasses         | "glasses fold" | "a"
  hat             | "hat tip"      | "a"
  watch           | "watch check"  | "a"
  tie             | "tie tweak"    | "a"
  yawn            | "yawn"         | "a"
}

pub Gesture is Json

pub table Collector | title: Str        | gestures: [Gesture; 4] {
  marsh             | "Lady Marsh"      | [:nose, :glasses, :hat, :cough]
  bagshot           | "Colonel Bagshot" | [:ear, :cough, :watch, :hat]
  okoye             | "Dr. Okoye"       | [:nose, :ear, :glasses, :watch]
  pym               | "Mr. Pym"         | [:nose, :tie, :yawn, :cough]
  zhou              | "Madame Zhou"     | [:ear, :hat, :yawn, :watch]
  rao               | "Professor Rao"   | [:glasses, :tie, :nose, :yawn]
}

pub Collector is Json

pub fn Collector.gesture(self, habit: Habit) -> Gesture { @gestures[Int(habit)] }

// What a collector says when a bid is put to them.
pub table Collector.reply(self, is_bid: Bool) -> Str {
  :marsh   | true  => "Naturally I bid."
  :marsh   | false => "Certainly not!"
  :bagshot | true  => "A bid, by Jove!"
  :bagshot | false => "No bid! Piffle!"
  :okoye   | true  => "Yes. Well observed."
  :okoye   | false => "No. Look closer."
  :pym     | true  => "Oh! Yes, I bid."
  :pym     | false => "Me? Goodness, no."
  :zhou    | true  => "But yes, darling."
  :zhou    | false => "No, darling."
  :rao     | true  => "A bid. Full marks."
  :rao     | false => "No. See me after."
}

// Who takes the seats. It's drawn apart from the secrets, so a face gives nothing away.
pub fn invite(programme: Programme, seed: u32) -> List<Collector> {
  var rng = random.stream(programme.source(seed), 1)
  rng.sample(Collector.all, programme.seat_count)
}

// What travelers say when they're asked where they heard something.
import ../rules/rumors { ReportId, Rumors, Sight }
import ../rules/travelers { Trade }

// The speaker's answer, which goes back only as far as they were told.
pub fn answer(rumors: Rumors, id: ReportId) -> Text {
  match rumors.reports[id].basis {
    :own(origin) => "I saw it myself, {manner(origin.as_told())}."
    :heard(from, with_history) => "I had it from {history(rumors, from, with_history)}."
  }
}

fn history(rumors: Rumors, id: ReportId, is_known: Bool) -> Text {
  name = rumors.reports[id].teller.name.label
  if not is_known { return "{name}, who didn’t say how they knew" }

  match rumors.reports[id].basis {
    :own(origin) => "{name}, who saw it {manner(origin.as_told())}"
    :heard(from, with_history) => "{name}, who had it from {history(rumors, from, with_history)}"
  }
}

pub table manner(sight: Sight) -> Str {
  :close        => "up close, since the storm"
  :from_afar    => "from a long way off"
  :before_storm => "before the storm"
}

pub table motive(trade: Trade) -> Str? {
  :salvager     => "A salvager lives off wagons that trusted the crust."
  :plank_seller => "Talk of soft crust sells planks."
  :ox_drover    => "An ox drover is paid to tow those who expected wind."
  :racer        => "A racer likes to keep a good wind secret."
  :inn_tout     => "A tout is paid for each wagon that comes for the water."
  :water_seller => "Talk of dry wells sells water."
  else          => none
}

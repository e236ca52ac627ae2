// How the journal closes.
import ../rules/wagon { Ending, Wagon, promised_days }
import ./places

pub fn title(ending: Ending, stores: Wagon) -> Text {
  match ending {
    :in_time => "{stores.camp.label}, in {stores.days} days"
    :late => "{stores.camp.label}, {(stores.days - promised_days).with_noun("day", "days")} late"
    :wrecked => "The salt kept the wagon"
    :parched => "The casks ran dry"
  }
}

pub fn epilogue(ending: Ending, stores: Wagon) -> Text {
  harbor = places.describe(stores.camp)
  match ending {
    :in_time => "{harbor} You’ve kept your word, and the crates are carried off at a run. "
      + "By evening, Pim hears from three different people that you crossed in a single night."
    :late => "{harbor} The doctor thanks you, and doesn’t say who was still alive on the day you promised. "
      + "The medicine will save the rest. Ilse sits up late over her notes, looking for the place where it went wrong."
    :wrecked => "You walk back to {stores.camp.label} with what medicine you can carry, and send it on by mule. "
      + "Tobit keeps the tiller. Within a week, people who have never met you are using your wreck as a landmark."
    :parched => "A mule train finds you, and takes the wagon as the price of its water. "
      + "The medicine goes on without you, slowly. Pim says that at least there’s now one story on the salt that she knows to be true."
  }
}

import icons
import ../rules/chart { Subject }

pub fn icon_for(subject: Subject) -> icons.Drawing {
  match subject {
    :crust => icons.hexagon
    :wind => icons.wind
    :well => icons.droplet
  }
}

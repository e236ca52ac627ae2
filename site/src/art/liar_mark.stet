// The mark of a caught liar, which is a mask.
import icons { Icon }

pub view LiarMark() {
  " " <span class="liar-mark"><Icon name={icons.venetian_mask}/>"known liar"</span>
}

// For a picture, which has no room for the words. It's a disk of radius 12.
pub view LiarSeal() {
  <g class="liar-seal">
    <title>"known liar"</title>
    <circle r="12"/>
    <path d="M-9 -5Q0 -2 9 -5Q10 5 4 5L0 3L-4 5Q-10 5 -9 -5ZM-7 -1.5Q-5 3 -1.5 0.5ZM7 -1.5Q5 3 1.5 0.5Z"/>
  </g>
}

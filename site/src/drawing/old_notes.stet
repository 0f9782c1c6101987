// The earlier pages of the notebook, from the latest back to the first.
import ./stopper { Cork }
import ./things { Thing }

pub table Experiment | title: Str         | method: Str                         | finding: Str {
  sitting            | "Sitting on it"    | "The elephant was most obliging."   | "She writes from Portugal."
  inverting          | "A second volcano" | "Inverted, so as to cancel out."    | "They add."
  music              | "Soothing music"   | "It sat through the slow movement." | "Then it joined in."
  water              | "Putting it out"   | "Applied one whale."                | "Have invented steam."
  notice             | "A firm notice"    | "Posted by order of the parish."    | "Fined it two shillings."
  luncheon           | "Luncheon"         | "Opened a bottle, and had an idea." | "Cannot possibly fail."
}

// The middle of the page is left clear for the cork.
pub view OldNote(experiment: Experiment) {
  <text class="heading" x="420" y="400">"Experiment {Experiment.all.size - Int(experiment)}"</text>
  <text class="huge" x="420" y="480">{experiment.title}</text>
  <path d="M210 505q210-10 420 0M250 514q170-8 340 0"/>
  <text class="large" x="420" y="590">{experiment.method}</text>
  <text class="large red" x="420" y="660" transform="rotate(-3 420 660)">{experiment.finding}</text>
  <circle
    class="tea-ring"
    cx={560 - Int(experiment) * 70}
    cy={170 + Int(experiment) % 2 * 700}
    r="85"
  />
  <g transform="translate(-410 740) scale(1.7)"><Doodle experiment={experiment}/></g>
}

view Doodle(experiment: Experiment) {
  if experiment != :luncheon { <Cone/> }
  match experiment {
    :sitting => {
      <g transform="translate(-20 -290) rotate(-16) scale(1.7)"><Thing part={:elephant}/></g>
      <path d="M-18-128l-6-34M0-128v-42M18-128l6-44"/>
    }
    :inverting => {
      <g transform="translate(0 -244) rotate(180)"><Cone/></g>
      <path
        class="needle"
        d="M-36-122h-60M-40-132l-44-16M-40-112l-44 16M36-122h60M40-132l44-16M40-112l44 16"
      />
    }
    :music => {
      <g transform="translate(-100 -68)"><Thing part={:piano}/></g>
      <path class="iron" d="M-112-92v-26l10 5l-10-1M-112-92a4 3 0 1 1 0-1"/>
      <path class="magma" d="M-12-160v-84l62-14v84a14 11 0 1 1-4-8v-60l-54 12v70a14 11 0 1 1-4-8z"/>
    }
    :water => {
      <g transform="translate(62 -196) rotate(72) scale(1.6)"><Thing part={:whale}/></g>
      <path
        class="faint"
        d="M-40-122q-30-14-22-40t-20-44M-60-108q-36-10-32-38t-20-36M48-118q34-10 30-38t22-40"
      />
    }
    :notice => {
      <path class="timber" d="M74-44V-170h8V-36z"/>
      <path class="paper" d="M10-226l134 6l-3 62l-134-6z"/>
      <text class="branded" x="76" y="-197">"NO"</text>
      <text class="branded small" x="76" y="-174">"ERUPTING"</text>
    }
    :luncheon => {
      <g transform="translate(0 -344) scale(0.16)"><Cork/></g>
      <path class="leaf" d="M-40 0v-120q0-36 24-66v-66h32v66q24 30 24 66V0zM-130 0H130"/>
      <path class="paper" d="M-40-104h80v70h-80z"/>
      <g transform="translate(0 -52) scale(0.25)"><Cone/></g>
    }
  }
}

view Cone() {
  <path class="pale-timber" d="M-140 0Q-60-36-26-120l14 5l12-5l12 5l14-5Q60-36 140 0z"/>
  <path class="faint" d="M-16-100l-16 50M4-96l2 44M20-102l22 58M-52-40l-22 24M58-36l20 22"/>
}

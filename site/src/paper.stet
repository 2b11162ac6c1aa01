// A fact sheet as it's read. The team and the bidders see the same page.
import ../../share/wording { Wording }

// The children go at the foot.
pub view Paper(registration: Str, wording: Wording, children: view()) {
  <article class="paper">
    <hgroup>
      <p class="eyebrow">"{registration} · {wording.topic.label}"</p>
      <h1>{wording.title}</h1>
    </hgroup>
    <p class="body">{wording.body}</p>
    <footer>children()</footer>
  </article>
}

pub view CorrectedBy(href: Href, title: Str) {
  <p class="alert warning">
    <span>"This sheet has been corrected by " <a href={href}>{title}</a> "."</span>
  </p>
}

pub view Corrects(href: Href, title: Str) {
  <p class="alert"><span>"This sheet corrects " <a href={href}>{title}</a> "."</span></p>
}

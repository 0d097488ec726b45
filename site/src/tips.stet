// The short explanations that sit beside a screen's main card.
import icons { Icon }

pub view Tip(icon: icons.Drawing, title: Str, children: view()) {
  <div class="tip"><Icon name={icon}/><div><h3>{title}</h3><p>children()</p></div></div>
}

pub view HowToPay(text: Str) {
  <Tip icon={icons.wallet} title="How to pay">
    "You pay the organizer separately, and never the packers. "
    {text}
  </Tip>
}

import icons { Icon }

// How the pairing works, in a student's words.
pub view Promises() {
  <ul class="promises">
    <Promise icon={icons.lock} title="Your ranking is private">
      "Classmates never see where you put them. The housing office sees only how many you ranked."
    </Promise>
    <Promise icon={icons.handshake} title="It takes two">
      "You're only paired with someone you listed, who listed you too. Then you get each other's email address."
    </Promise>
    <Promise icon={icons.scale} title="Pairs that last">
      "Whenever it's possible, no two students are left both wishing that they had each other instead."
    </Promise>
  </ul>
}

view Promise(icon: icons.Drawing, title: Str, children: view()) {
  <li>
    <span class="emblem"><Icon name={icon}/></span>
    <div><strong>{title}</strong><p class="muted">children()</p></div>
  </li>
}

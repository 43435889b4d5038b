import icons { Icon }

// How the pairing works, in a student's words.
pub view Promises() {
  <ul class="promises">
    <Promise icon={icons.lock} title="Your choices are private">
      "Classmates never see your ranking, your backup or whom you exclude. The housing office sees only how many you ranked, and whether your backup is on."
    </Promise>
    <Promise icon={icons.handshake} title="It takes two">
      "You're only paired with someone you ranked or your backup covers, and who ranked or covers you too. Then you get each other's email address."
    </Promise>
    <Promise icon={icons.scale} title="Pairs that last">
      "Whenever the rankings allow it, no two students who ranked each other are left both wishing that they had each other instead."
    </Promise>
  </ul>
}

view Promise(icon: icons.Drawing, title: Str, children: view()) {
  <li>
    <span class="emblem"><Icon name={icon}/></span>
    <div><strong>{title}</strong><p class="muted">children()</p></div>
  </li>
}

import locale
import time

// Says when an open round's rankings are due, going by the reader's own calendar.
pub view DueDate(due: time.Date) {
  var today = locale.local_date(Clock.now())

  task keep_up {
    loop {
      await sleep(10m)
      @today = locale.local_date(Clock.now())
    }
  }

  if @today == due {
    "Rankings are due today."
  } else if @today is some(today) and due < today {
    "Rankings were due on {locale.date(due)}, but the round is still open."
  } else {
    "Rankings are due on {locale.date(due)}."
  }
}

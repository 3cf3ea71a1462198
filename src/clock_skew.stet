// Everything that's posted has already happened, but the sender's clock may be a little fast.
import error

const max_skew = 5m

pub fn refuse_future(at: Moment, now: Moment) {
  error.check(at <= now + max_skew, "{at} is in the future", code: "in_the_future")
}

// The calls to the outside services. No other module sends a request.
import json { Json }
import web
import ./gate { Permit }
import ./inquiries { Reply }
import ./verdicts { Opinion }

// This is how long to leave a service alone after a 429 that doesn't say.
const default_pause = 1m

pub data Endpoint { name: Text, client: web.Client }

data Answer is Json { verdict: Opinion }

// A request has the permit's indicator in it, and nothing else about any case.
pub fn ask(endpoints: [Endpoint], take permit: Permit) -> Reply {
  claim web.Http.send.calls.size <= 1

  // The reply is what `interpret` makes of this request's result.
  claim last web.Client.send returned got
    and last interpret(seen, _) returned meaning
    and identical(seen, got)
    and result == meaning

  endpoint = endpoints[permit.service]

  // Without `:once`, the client could repeat a GET by itself, and the quota wouldn't count it.
  request = web.Request { effect: :once }
  sent = endpoint.client.send("/{permit.indicator.kind.name}/{permit.indicator.value}", request)
  reply = interpret(sent, Clock.now())

  // The log names no indicator, since one may be marked confidential later.
  if reply is not :answer(_) and sent is not :canceled(_) {
    Log.line("enrich: no answer from {endpoint.name}: {sent.describe()}")
  }

  reply
}

fn interpret(sent: web.SendResult, now: Moment) -> Reply {
  // Only a 200 can say that something is harmless.
  claim if result is :answer(:harmless) { sent is :response(response) and response.status == 200 }

  // A failure is never taken for an answer, not even for "no record".
  claim if result is :answer(opinion) {
    sent is :response(response)
      and (response.status == 200 or (response.status == 404 and opinion is :unknown))
  }

  claim if sent is :timed_out { result is :timed_out }

  match sent {
    :response(response) => match response.status {
      200 => :answer((response.parse_json<Answer>() catch _ { return :refused }).verdict)
      404 => :answer(:unknown)
      429 => :over_quota(response.retry_after(now) else default_pause)
      408 | 504 => :timed_out
      500..=599 => :unavailable
      else => :refused
    }
    :timed_out | :not_sent(:timed_out) => :timed_out
    :not_sent(cause) => if cause.is_lasting() { :refused } else { :unavailable }
    :truncated(_, _) | :lost(_) | :canceled(_) => :unavailable
    :too_large(_, _) | :invalid(_) => :refused
  }
}

// Keeps every route's refusals short enough for the thin link.
import error
import server/http { Request, Response }

// A refusal has to fit in the smallest budget, with a few more headers than a reply has.
const max_refusal_size = 200

// The library's refusals can quote the request, as they do an unknown field's name.
pub fn short_errors(request: Request, failure: error.Error) -> Response {
  response = http.coded_errors(request, failure)
  if response.bytes() is some(body) and body.size > max_refusal_size {
    shorter = error.new(failure.status, "Something in this request isn't valid.", code: "invalid")
    return http.coded_errors(request, shorter)
  }

  response
}

# Discovery Requests Still Open

A law firm's HTTP service, on Postgres, that matches numbered document requests to responses,
objections and rolling productions, and shows which are ready to raise with the court.

#!/usr/bin/env python3
# A checker and a manager send the headers of a large delivery, and are refused without its body.
import http.client
from contextlib import closing

from service import PORT, Client, add_person, order_survey, regions, running

with running():
    survey = order_survey(regions(1, target=20))
    _, checker = add_person("checker")
    for client in [checker, Client()]:
        with closing(http.client.HTTPConnection("127.0.0.1", PORT, timeout=30)) as connection:
            headers = {
                "authorization": f"Bearer {client.token}",
                "content-type": "application/json",
                "content-length": "1000000",
            }
            connection.request("POST", f"{survey}/batches", headers=headers)
            assert connection.getresponse().status == 403

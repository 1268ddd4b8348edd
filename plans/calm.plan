# Nothing goes wrong, so the cards are left alone.
60s end

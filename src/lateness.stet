// Lateness that stays on the record, whatever the server's clock does.

# Sender reputation
An HTTP service that turns deliveries, bad addresses and delayed spam complaints into fading
reputations for mail senders. SPEC.md is the brief, and NOTES.md has the rules.

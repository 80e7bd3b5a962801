# Meeting Packet Publisher
`publish-packet` uploads a meeting's attachments, publishes its minutes, and withdraws whatever is
reclassified as confidential along the way. SPEC.md has the brief.

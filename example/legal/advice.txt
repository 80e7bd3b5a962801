Counsel advises settling before the hearing in March.

# Custody of Package Names

An HTTP service that grants, reserves and reassigns the right to publish under a package name.
